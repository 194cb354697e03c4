# Notes

## Open questions
- **What is "closest"?** The spec doesn't say how to weigh a wrong pattern against a wrong width. Here the pattern comes first: a trial that grew the wished pattern beats any that didn't, and then the nearest width wins. A tie goes to the earlier trial.
- **How is a speck sized?** Here it's by area: `speck 1.5` rules out any patch, black or white, that's smaller than a dot 1.5 mm across. A thin neck or a sharp tip on a larger patch isn't a speck.
- **Is a miss a failure?** Here it isn't. The pictures are written, the report says "missed", and the exit code is 0.

## Rules that must always hold
1. Nothing grows outside my outline, or where I asked for bare surface.
2. My stencil has exactly two colors: black for a ridge, and white for everything else.
3. My stencil has no speck, of either color, below the size that I chose.
4. Each zone is grown with the settings of the trial that came closest to my wish.
5. The width that I'm told is the one measured on my stencil, and I'm told it even when it misses.
6. The same design and seed always give me the same pictures.

## Other rules
