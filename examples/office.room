# Two racks side by side, and a third across the room.
feed A capacity=7400W
feed B capacity=7400W

rack R1 height=18U rise=0.9m max-weight=300kg
rack R2 height=18U rise=0.9m max-weight=300kg
rack R3 height=12U rise=1.2m max-weight=150kg

junction corner
tray R1 R2     length=0.6m
tray R2 corner length=1.5m
tray corner R3 length=2.4m

strip R1-A rack=R1 feed=A capacity=2900W outlets=2xC19,10xC13
strip R1-B rack=R1 feed=B capacity=2900W outlets=2xC19,10xC13
strip R2-A rack=R2 feed=A capacity=2900W outlets=2xC19,10xC13
strip R2-B rack=R2 feed=B capacity=2900W outlets=2xC19,10xC13
strip R3-A rack=R3 feed=A capacity=1800W outlets=8xC13
strip R3-B rack=R3 feed=B capacity=1800W outlets=8xC13

device patch    height=1U weight=1kg   power=0W ports=24xrj45 rack=R1 at=18
device switch-1 height=1U weight=6kg   power=180W  supplies=2 ports=24xrj45,8xsfp rack=R1 at=17
device switch-2 height=1U weight=6kg   power=180W  supplies=2 ports=24xrj45,8xsfp rack=R2 at=17
device fw-1     height=1U weight=3.5kg power=60W   supplies=1 ports=4xrj45
device fw-2     height=1U weight=3.5kg power=60W   supplies=1 ports=4xrj45
device db-1     height=2U weight=28kg  power=650W  supplies=2 ports=2xrj45,4xsfp
device db-2     height=2U weight=28kg  power=650W  supplies=2 ports=2xrj45,4xsfp
device web-1    height=1U weight=14kg  power=350W  supplies=2 ports=2xrj45
device web-2    height=1U weight=14kg  power=350W  supplies=2 ports=2xrj45
device storage  height=4U weight=62kg  power=1100W supplies=2 ports=4xsfp plug=C19
device gpu      height=4U weight=45kg  power=1600W supplies=2 ports=2xsfp plug=C19
device backup   height=2U weight=31kg  power=580W  supplies=2 ports=2xrj45,2xsas
device tape     height=3U weight=24kg  power=150W  supplies=1 ports=2xsas

link switch-1 switch-2 type=sfp count=2
link patch    fw-1     type=rj45
link patch    fw-2     type=rj45
link fw-1     switch-1 type=rj45
link fw-2     switch-2 type=rj45
link web-1    switch-1 type=rj45 count=2
link web-2    switch-2 type=rj45 count=2
link db-1     switch-1 type=sfp count=2
link db-2     switch-2 type=sfp count=2
link db-1     storage  type=sfp count=2
link gpu      switch-2 type=sfp count=2
link backup   switch-2 type=rj45
link backup   tape     type=sas count=2

pair switch-1 switch-2
pair fw-1 fw-2
pair db-1 db-2
pair web-1 web-2

stock rj45 1m 1.5m 2m 3m 5m 7.5m 10m 15m
stock sfp  1m 2m 3m 5m
stock sas  1m 2m
stock C13  0.6m 1m 1.5m 2m
stock C19  1m 2m
