# rotation

A Stet package that draws repeated samples from a changing population, by permanent random numbers.
