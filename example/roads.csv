from,to,minutes
Harbour,Anse Rouge,15
Harbour,Belle Rive,20
Anse Rouge,Crossroads,25
Belle Rive,Crossroads,18
Crossroads,Cap Vert,22
Crossroads,Ford,12
Ford,Deux Sources,20
Ford,Sugar Mill,10
Sugar Mill,Cap Vert,25.5
Sugar Mill,Étang,30
Deux Sources,Mission,8
Mission,Étang,35
Étang,Fond Noir,50
