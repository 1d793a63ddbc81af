id,date,title,terms
demo-01,1975-03-01,Blood viscosity in Raynaud's patients,Raynaud Disease;Blood Viscosity;Humans
demo-02,1978-06-15,Platelets clump more in cold fingers,Raynaud Disease;Platelet Aggregation;Cold;Humans
demo-03,1981-02-01,Vessel spasm after cooling,Raynaud Disease;Vasoconstriction;Cold;Humans
demo-04,1983-09-10,Stiff red cells and poor finger flow,Raynaud Disease;Red Cell Stiffness;Blood Viscosity;Humans
demo-05,1982-11-20,A trial of nifedipine for cold hands,Raynaud Disease;Nifedipine;Vasoconstriction;Humans
demo-06,1979-04-01,A marine diet slows platelet clumping,Fish Oils;Platelet Aggregation;Diet;Humans
demo-07,1981-08-01,Fish oil thins the blood of volunteers,Fish Oils;Blood Viscosity;Humans
demo-08,1983-01-15,Red cells soften on a fish diet,Fish Oils;Red Cell Stiffness;Diet;Humans
demo-09,1984-05-01,Fish oil blunts vessel spasm in rats,Fish Oils;Vasoconstriction;Rats
demo-10,1985-07-01,Fish oil and platelets after six weeks,Fish Oils;Platelet Aggregation;Humans
demo-11,1977-10-01,Platelet clumping during migraine,Migraine;Platelet Aggregation;Serotonin;Humans
demo-12,1980-12-01,Vessel spasm before the headache,Migraine;Vasoconstriction;Humans
demo-13,1984-03-01,A slow wave crosses the cortex in aura,Migraine;Spreading Depression;Humans
demo-14,1978-02-01,Low magnesium narrows arteries,Magnesium;Vasoconstriction;Serotonin;Rats
demo-15,1982-06-01,Magnesium blocks the cortical wave,Magnesium;Spreading Depression;Rats
demo-16,1983-04-01,Dietary magnesium and platelets,Magnesium;Platelet Aggregation;Diet;Humans
demo-17,1976-01-10,Aspirin stops platelets from clumping,Aspirin;Platelet Aggregation;Humans
demo-18,1980-05-01,Aspirin for acute headache,Aspirin;Migraine;Humans
demo-19,1979-09-01,Cold air and wheezing,Asthma;Cold;Humans
demo-20,1984-10-01,A survey of school meals,Diet;Children;Humans
demo-21,1989-02-01,A trial of fish oil in Raynaud's disease,Fish Oils;Raynaud Disease;Humans
demo-22,1989-10-01,Brain magnesium is low in migraine,Magnesium;Migraine;Humans
demo-23,1992-06-01,Fish oil in Raynaud's disease revisited,Fish Oils;Raynaud Disease;Cold;Humans
