name,cost,committed,capacity
Harbour,4000,yes,
Anse Rouge,3000,no,1500
Crossroads,3000,no,2500
Mission,3000,no,1000
Sugar Mill,2500,no,2000
