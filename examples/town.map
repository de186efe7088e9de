mill-lane   depot  <-> market  40
high-street market  -> bridge  25
hill-road   market <-> castle  90 60
castle-gate castle <-> bridge  30
towpath     bridge <-> depot   120
ferry       bridge <-> island  closed
