# Floodgate Operating Tables

A library, called from C, that compiles the operating agreement of a river barrier and turns water
levels into a target release and a permitted pattern of gate openings.
