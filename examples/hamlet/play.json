{
  "title": "Hamlet, in two hours",
  "crossing": 25,
  "actors": [
    {"name": "Noor"},
    {"name": "Idris"},
    {"name": "Walt"},
    {"name": "Bea"},
    {"name": "Gus"},
    {"name": "Mei"},
    {"name": "Tomas"},
    {"name": "Cleo"},
    {"name": "Otto"}
  ],
  "helpers": ["Pat", "Sam"],
  "roles": [
    {
      "name": "Hamlet", "actor": "Noor",
      "costume": {"on": {"alone": 60, "helped": 30}, "off": {"alone": 30, "helped": 15}},
      "appearances": [
        {"enter": {"time": 420, "side": "left"}, "exit": {"time": 1020, "side": "right"}},
        {"enter": {"time": 1380, "side": "right"}, "exit": {"time": 1920, "side": "left"}},
        {"enter": {"time": 2460, "side": "left"}, "exit": {"time": 3000, "side": "right"}},
        {"enter": {"time": 3180, "side": "right"}, "exit": {"time": 4200, "side": "left"}},
        {"enter": {"time": 4320, "side": "left"}, "exit": {"time": 4800, "side": "right"}},
        {"enter": {"time": 4980, "side": "right"}, "exit": {"time": 5160, "side": "left"}},
        {"enter": {"time": 5820, "side": "left"}, "exit": {"time": 6360, "side": "right"}},
        {"enter": {"time": 6420, "side": "left"}, "exit": {"time": 7200, "side": "left"}}
      ]
    },
    {
      "name": "Horatio", "actor": "Idris",
      "costume": {"on": {"alone": 45, "helped": 20}, "off": {"alone": 20, "helped": 10}},
      "appearances": [
        {"enter": {"time": 60, "side": "right"}, "exit": {"time": 390, "side": "left"}},
        {"enter": {"time": 840, "side": "left"}, "exit": {"time": 1020, "side": "right"}},
        {"enter": {"time": 1380, "side": "right"}, "exit": {"time": 1620, "side": "left"}},
        {"enter": {"time": 1800, "side": "left"}, "exit": {"time": 1920, "side": "left"}},
        {"enter": {"time": 3480, "side": "right"}, "exit": {"time": 4020, "side": "left"}},
        {"enter": {"time": 5220, "side": "right"}, "exit": {"time": 5400, "side": "right"}},
        {"enter": {"time": 5820, "side": "left"}, "exit": {"time": 6360, "side": "right"}},
        {"enter": {"time": 6420, "side": "left"}, "exit": {"time": 7260, "side": "left"}}
      ]
    },
    {
      "name": "Claudius", "actor": "Walt",
      "costume": {"on": {"alone": 70, "helped": 30}, "off": {"alone": 40, "helped": 15}},
      "appearances": [
        {"enter": {"time": 420, "side": "right"}, "exit": {"time": 720, "side": "right"}},
        {"enter": {"time": 2160, "side": "right"}, "exit": {"time": 2460, "side": "right"}},
        {"enter": {"time": 3060, "side": "left"}, "exit": {"time": 3180, "side": "left"}},
        {"enter": {"time": 3360, "side": "left"}, "exit": {"time": 3420, "side": "right"}},
        {"enter": {"time": 3600, "side": "right"}, "exit": {"time": 3900, "side": "right"}},
        {"enter": {"time": 4230, "side": "left"}, "exit": {"time": 4350, "side": "right"}},
        {"enter": {"time": 4860, "side": "right"}, "exit": {"time": 5040, "side": "right"}},
        {"enter": {"time": 5280, "side": "left"}, "exit": {"time": 5700, "side": "left"}},
        {"enter": {"time": 6120, "side": "right"}, "exit": {"time": 6360, "side": "left"}},
        {"enter": {"time": 6720, "side": "right"}, "exit": {"time": 7260, "side": "right"}}
      ]
    },
    {
      "name": "Gertrude", "actor": "Bea",
      "costume": {"on": {"alone": 120, "helped": 50}, "off": {"alone": 60, "helped": 25}},
      "appearances": [
        {"enter": {"time": 420, "side": "right"}, "exit": {"time": 720, "side": "right"}},
        {"enter": {"time": 2160, "side": "right"}, "exit": {"time": 2460, "side": "right"}},
        {"enter": {"time": 3600, "side": "right"}, "exit": {"time": 3900, "side": "right"}},
        {"enter": {"time": 4380, "side": "right"}, "exit": {"time": 4800, "side": "left"}},
        {"enter": {"time": 5220, "side": "left"}, "exit": {"time": 5520, "side": "left"}},
        {"enter": {"time": 5640, "side": "left"}, "exit": {"time": 5700, "side": "left"}},
        {"enter": {"time": 6120, "side": "right"}, "exit": {"time": 6360, "side": "left"}},
        {"enter": {"time": 6720, "side": "right"}, "exit": {"time": 7260, "side": "right"}}
      ]
    },
    {
      "name": "Polonius", "actor": "Gus",
      "costume": {"on": {"alone": 80, "helped": 35}, "off": {"alone": 40, "helped": 20}},
      "appearances": [
        {"enter": {"time": 420, "side": "right"}, "exit": {"time": 720, "side": "right"}},
        {"enter": {"time": 1170, "side": "left"}, "exit": {"time": 1350, "side": "left"}},
        {"enter": {"time": 1980, "side": "left"}, "exit": {"time": 2130, "side": "left"}},
        {"enter": {"time": 2280, "side": "left"}, "exit": {"time": 2580, "side": "left"}},
        {"enter": {"time": 2760, "side": "left"}, "exit": {"time": 2940, "side": "right"}},
        {"enter": {"time": 3060, "side": "left"}, "exit": {"time": 3180, "side": "left"}},
        {"enter": {"time": 3600, "side": "right"}, "exit": {"time": 3900, "side": "right"}},
        {"enter": {"time": 4380, "side": "right"}, "exit": {"time": 4800, "side": "right"}}
      ]
    },
    {
      "name": "Ophelia", "actor": "Mei",
      "costume": {"on": {"alone": 100, "helped": 40}, "off": {"alone": 50, "helped": 20}},
      "appearances": [
        {"enter": {"time": 1050, "side": "left"}, "exit": {"time": 1350, "side": "left"}},
        {"enter": {"time": 2070, "side": "right"}, "exit": {"time": 2130, "side": "left"}},
        {"enter": {"time": 3060, "side": "left"}, "exit": {"time": 3360, "side": "right"}},
        {"enter": {"time": 3600, "side": "right"}, "exit": {"time": 3900, "side": "right"}},
        {"enter": {"time": 5250, "side": "right"}, "exit": {"time": 5520, "side": "right"}}
      ]
    },
    {
      "name": "Laertes", "actor": "Tomas",
      "costume": {"on": {"alone": 50, "helped": 25}, "off": {"alone": 30, "helped": 15}},
      "appearances": [
        {"enter": {"time": 420, "side": "right"}, "exit": {"time": 720, "side": "right"}},
        {"enter": {"time": 1050, "side": "left"}, "exit": {"time": 1230, "side": "right"}},
        {"enter": {"time": 5400, "side": "right"}, "exit": {"time": 5700, "side": "left"}},
        {"enter": {"time": 6120, "side": "right"}, "exit": {"time": 6360, "side": "left"}},
        {"enter": {"time": 6720, "side": "right"}, "exit": {"time": 7260, "side": "right"}}
      ]
    },
    {
      "name": "Ghost", "actor": "Walt",
      "costume": {"on": {"alone": 110, "helped": 40}, "off": {"alone": 50, "helped": 20}},
      "appearances": [
        {"enter": {"time": 150, "side": "left"}, "exit": {"time": 310, "side": "left"}},
        {"enter": {"time": 1500, "side": "left"}, "exit": {"time": 1800, "side": "right"}},
        {"enter": {"time": 4620, "side": "left"}, "exit": {"time": 4710, "side": "left"}}
      ]
    },
    {
      "name": "Barnardo", "actor": "Cleo",
      "costume": {"on": {"alone": 40, "helped": 20}, "off": {"alone": 25, "helped": 10}},
      "appearances": [
        {"enter": {"time": 0, "side": "left"}, "exit": {"time": 360, "side": "left"}},
        {"enter": {"time": 840, "side": "left"}, "exit": {"time": 1020, "side": "right"}}
      ]
    },
    {
      "name": "Francisco", "actor": "Tomas",
      "costume": {"on": {"alone": 40, "helped": 20}, "off": {"alone": 25, "helped": 10}},
      "appearances": [
        {"enter": {"time": 0, "side": "right"}, "exit": {"time": 90, "side": "right"}}
      ]
    },
    {
      "name": "Marcellus", "actor": "Otto",
      "costume": {"on": {"alone": 40, "helped": 20}, "off": {"alone": 25, "helped": 10}},
      "appearances": [
        {"enter": {"time": 60, "side": "right"}, "exit": {"time": 370, "side": "left"}},
        {"enter": {"time": 840, "side": "left"}, "exit": {"time": 1020, "side": "right"}},
        {"enter": {"time": 1380, "side": "right"}, "exit": {"time": 1620, "side": "left"}},
        {"enter": {"time": 1800, "side": "left"}, "exit": {"time": 1920, "side": "left"}}
      ]
    },
    {
      "name": "Voltemand", "actor": "Cleo",
      "costume": {"on": {"alone": 45, "helped": 20}, "off": {"alone": 20, "helped": 10}},
      "appearances": [
        {"enter": {"time": 420, "side": "left"}, "exit": {"time": 540, "side": "left"}},
        {"enter": {"time": 2310, "side": "right"}, "exit": {"time": 2400, "side": "right"}}
      ]
    },
    {
      "name": "Cornelius", "actor": "Otto",
      "costume": {"on": {"alone": 45, "helped": 20}, "off": {"alone": 20, "helped": 10}},
      "appearances": [
        {"enter": {"time": 420, "side": "left"}, "exit": {"time": 540, "side": "left"}}
      ]
    },
    {
      "name": "Reynaldo", "actor": "Otto",
      "costume": {"on": {"alone": 30, "helped": 15}, "off": {"alone": 15, "helped": 10}},
      "appearances": [
        {"enter": {"time": 1980, "side": "left"}, "exit": {"time": 2060, "side": "right"}}
      ]
    },
    {
      "name": "Rosencrantz", "actor": "Cleo",
      "costume": {"on": {"alone": 50, "helped": 20}, "off": {"alone": 25, "helped": 10}},
      "appearances": [
        {"enter": {"time": 2160, "side": "left"}, "exit": {"time": 2280, "side": "left"}},
        {"enter": {"time": 2580, "side": "right"}, "exit": {"time": 2940, "side": "right"}},
        {"enter": {"time": 3960, "side": "left"}, "exit": {"time": 4140, "side": "left"}},
        {"enter": {"time": 4860, "side": "right"}, "exit": {"time": 5040, "side": "left"}}
      ]
    },
    {
      "name": "Guildenstern", "actor": "Otto",
      "costume": {"on": {"alone": 50, "helped": 20}, "off": {"alone": 25, "helped": 10}},
      "appearances": [
        {"enter": {"time": 2160, "side": "left"}, "exit": {"time": 2280, "side": "left"}},
        {"enter": {"time": 2580, "side": "right"}, "exit": {"time": 2940, "side": "right"}},
        {"enter": {"time": 3960, "side": "left"}, "exit": {"time": 4140, "side": "left"}},
        {"enter": {"time": 4860, "side": "right"}, "exit": {"time": 5040, "side": "left"}}
      ]
    },
    {
      "name": "Player King", "actor": "Tomas",
      "costume": {"on": {"alone": 75, "helped": 30}, "off": {"alone": 30, "helped": 15}},
      "appearances": [
        {"enter": {"time": 2760, "side": "left"}, "exit": {"time": 2940, "side": "left"}},
        {"enter": {"time": 3660, "side": "left"}, "exit": {"time": 3900, "side": "left"}}
      ]
    },
    {
      "name": "Player Queen", "actor": "Cleo",
      "costume": {"on": {"alone": 90, "helped": 35}, "off": {"alone": 45, "helped": 15}},
      "appearances": [
        {"enter": {"time": 3660, "side": "left"}, "exit": {"time": 3810, "side": "left"}}
      ]
    },
    {
      "name": "Lucianus", "actor": "Otto",
      "costume": {"on": {"alone": 35, "helped": 15}, "off": {"alone": 20, "helped": 10}},
      "appearances": [
        {"enter": {"time": 3825, "side": "right"}, "exit": {"time": 3900, "side": "left"}}
      ]
    },
    {
      "name": "Fortinbras",
      "costume": {"on": {"alone": 90, "helped": 35}, "off": {"alone": 40, "helped": 15}},
      "appearances": [
        {"enter": {"time": 5070, "side": "right"}, "exit": {"time": 5100, "side": "left"}},
        {"enter": {"time": 7140, "side": "left"}, "exit": {"time": 7260, "side": "left"}}
      ]
    },
    {
      "name": "Captain",
      "costume": {"on": {"alone": 40, "helped": 20}, "off": {"alone": 25, "helped": 10}},
      "appearances": [
        {"enter": {"time": 5070, "side": "right"}, "exit": {"time": 5140, "side": "left"}}
      ]
    },
    {
      "name": "Sailor", "actor": "Gus",
      "costume": {"on": {"alone": 35, "helped": 15}, "off": {"alone": 15, "helped": 10}},
      "appearances": [
        {"enter": {"time": 5340, "side": "left"}, "exit": {"time": 5400, "side": "right"}}
      ]
    },
    {
      "name": "Gravedigger", "actor": "Gus",
      "costume": {"on": {"alone": 70, "helped": 30}, "off": {"alone": 35, "helped": 15}},
      "appearances": [
        {"enter": {"time": 5730, "side": "left"}, "exit": {"time": 6360, "side": "left"}}
      ]
    },
    {
      "name": "Sexton",
      "costume": {"on": {"alone": 45, "helped": 20}, "off": {"alone": 20, "helped": 10}},
      "appearances": [
        {"enter": {"time": 5730, "side": "left"}, "exit": {"time": 5850, "side": "right"}}
      ]
    },
    {
      "name": "Priest", "actor": "Mei",
      "costume": {"on": {"alone": 50, "helped": 20}, "off": {"alone": 25, "helped": 10}},
      "appearances": [
        {"enter": {"time": 6120, "side": "right"}, "exit": {"time": 6240, "side": "right"}}
      ]
    },
    {
      "name": "Osric",
      "costume": {"on": {"alone": 95, "helped": 35}, "off": {"alone": 30, "helped": 15}},
      "appearances": [
        {"enter": {"time": 6480, "side": "right"}, "exit": {"time": 6630, "side": "right"}},
        {"enter": {"time": 6720, "side": "right"}, "exit": {"time": 7260, "side": "right"}}
      ]
    }
  ]
}
