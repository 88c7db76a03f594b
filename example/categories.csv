category,cap
wiring,60
blueprint reading,30
