# bridges

A Stet package that finds topics that were never studied together, but are joined by many shared intermediate topics.
