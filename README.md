# cablecut

Designs fixed mixing rules for a small network, so that every receiver survives the listed link failures without rerouting or resending. So far it reads a map, such as those in maps/.
