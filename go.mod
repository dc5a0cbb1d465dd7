module reshuffle

go 1.23

require roombook v0.0.0

replace roombook => ./roombook
