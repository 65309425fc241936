name,cost,committed
Harbour,4000,yes
Anse Rouge,3000,no
Crossroads,3000,no
Mission,3000,no
Sugar Mill,2500,no
