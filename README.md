# lighten

Plans when to apply and rinse hair lightener, so that roots, lengths and ends reach one shade
together. examples/regrowth.json shows what it reads.
