/* A model's code may be long, and have no spaces. */
b { overflow-wrap: anywhere }
