# thinner

A package that removes unwanted particles from collision events, and keeps the links between parents and their decay products meaningful.
