# fetchahead

Runs byte programs on an invented processor, and reports what its prefetcher's guesses did for each load.
