module matrix-short-finder

go 1.22
