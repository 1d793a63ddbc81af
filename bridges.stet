// Finds topics that were never studied together, but are joined by many shared intermediate topics,
// and cites the papers behind each bridge.
//
//     index = bridges.Index.of(papers, cutoff)
//     found = index.suggest("Raynaud Disease")

pub module

import ./evidence
import ./index
import ./papers
import ./records

pub type Paper = papers.Paper
pub type BadPaper = records.BadPaper
pub type Builder = index.Builder
pub type Index = index.Index

pub type Options = index.Options
pub type Positive = evidence.Positive
pub type UnknownTerm = index.UnknownTerm
pub type Suggestion = index.Suggestion
pub type Bridge = index.Bridge
pub type Evidence = evidence.Evidence
pub type Citation = papers.Citation
