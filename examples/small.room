feed A capacity=3600W
feed B capacity=3600W
rack R1 height=6U rise=0.5m
strip R1-A rack=R1 feed=A capacity=2900W outlets=4xC13
strip R1-B rack=R1 feed=B capacity=2900W outlets=4xC13

device switch height=1U weight=5kg  power=90W  supplies=1 ports=24xrj45,2xsfp rack=R1 at=6
device web    height=1U weight=14kg power=350W supplies=2 ports=2xrj45
device db     height=2U weight=28kg power=650W supplies=2 ports=2xrj45
link web switch type=rj45
link db  switch type=rj45 count=2

stock rj45 1m 2m 3m   # the lengths that you can buy
stock C13 1m 2m
