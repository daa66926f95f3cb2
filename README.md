# Which Bones Belong Together

A dig's HTTP service, on Postgres. It finds which fossil bones could come from the same animal, and how many animals the quarry must contain at least.
