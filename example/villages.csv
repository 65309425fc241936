name,population
Anse Rouge,1800
Belle Rive,950
Cap Vert,400
Deux Sources,1200
Étang,260
Fond Noir,90
