{
  "products": [
    "daybreak", "long_haul", "odd_job", "suds", "skylark", "pixel_mist", "lemon_drop",
    "scale_hammer", "rinse_cycle", "soft_tide", "quarry", "old_master", "white_flag", "night_watch",
    "fizz", "quick_dry", "spore_war", "short_order", "blast_furnace", "elbow_grease", "slow_soak",
    "orange_peel", "cold_snap", "brass_band", "mirror_finish", "red_herring", "heartwood",
    "beeline", "deep_pile", "spot_check", "saddler", "clean_slate"
  ],
  "surfaces": [
    "chrome", "steel", "brass", "aluminum", "glass", "screen", "porcelain", "tile", "grout",
    "marble", "granite", "terrazzo", "wood", "laminate", "acrylic", "vinyl", "linoleum", "rubber",
    "paint", "carpet", "upholstery", "leather"
  ],
  "dirt": [
    "dust", "fingerprints", "mud", "scuffs", "drinks", "grease", "burnt_food", "limescale",
    "soap_scum", "mold", "germs", "rust", "tarnish", "gum"
  ],
  "hotel": {"name": "Harbor House Hotel", "rooms": [
    {"id": 1, "name": "Marble bathroom", "spots": [
      {"id": 1, "name": "Taps", "surface": "chrome", "dirt": ["limescale", "fingerprints"], "adjoins": [2]},
      {"id": 2, "name": "Vanity", "surface": "marble", "dirt": ["soap_scum"]},
      {"id": 3, "name": "Mirror", "surface": "glass", "dirt": ["fingerprints"], "adjoins": [2]},
      {"id": 4, "name": "Toilet", "surface": "porcelain", "dirt": ["limescale", "germs"]},
      {"id": 5, "name": "Shower joints", "surface": "grout", "dirt": ["mold"]}
    ]},
    {"id": 2, "name": "Lobby", "spots": [
      {"id": 1, "name": "Floor", "surface": "terrazzo", "dirt": ["dust", "mud", "scuffs"]},
      {"id": 2, "name": "Front doors", "surface": "glass", "dirt": ["fingerprints"], "adjoins": [1, 3]},
      {"id": 3, "name": "Kick plates", "surface": "brass", "dirt": ["tarnish"], "adjoins": [1]},
      {"id": 4, "name": "Front desk", "surface": "wood", "dirt": ["dust", "fingerprints"]}
    ]},
    {"id": 3, "name": "Kitchen", "spots": [
      {"id": 1, "name": "Worktops", "surface": "steel", "dirt": ["grease", "germs"], "adjoins": [2]},
      {"id": 2, "name": "Range", "surface": "steel", "dirt": ["grease", "burnt_food"], "adjoins": [3]},
      {"id": 3, "name": "Hood", "surface": "aluminum", "dirt": ["grease"]},
      {"id": 4, "name": "Sink", "surface": "steel", "dirt": ["limescale"], "adjoins": [1]},
      {"id": 5, "name": "Floor", "surface": "tile", "dirt": ["mud", "grease"]}
    ]},
    {"id": 4, "name": "Lounge", "spots": [
      {"id": 1, "name": "Carpet", "surface": "carpet", "dirt": ["mud", "drinks"]},
      {"id": 2, "name": "Sofas", "surface": "upholstery", "dirt": ["drinks"], "adjoins": [1]},
      {"id": 3, "name": "Bar top", "surface": "granite", "dirt": ["drinks", "germs"], "adjoins": [4]},
      {"id": 4, "name": "Paneling", "surface": "wood", "dirt": ["dust"]}
    ]}
  ]},
  "hotel_kit": ["rinse_cycle", "soft_tide", "quarry", "night_watch", "slow_soak", "deep_pile"],
  "other_rooms": [
    {"id": 0, "name": "Office", "spots": [
      {"id": 1, "name": "Desks", "surface": "laminate", "dirt": ["dust", "drinks", "germs"], "adjoins": [2]},
      {"id": 2, "name": "Monitors", "surface": "screen", "dirt": ["dust", "fingerprints"]},
      {"id": 3, "name": "Chairs", "surface": "leather", "dirt": ["dust"]},
      {"id": 4, "name": "Carpet", "surface": "carpet", "dirt": ["mud", "drinks"]}
    ]},
    {"id": 0, "name": "Classroom", "spots": [
      {"id": 1, "name": "Desks", "surface": "laminate", "dirt": ["germs", "gum"]},
      {"id": 2, "name": "Floor", "surface": "linoleum", "dirt": ["mud", "scuffs", "gum"], "adjoins": [3]},
      {"id": 3, "name": "Walls", "surface": "paint", "dirt": ["fingerprints", "scuffs"]},
      {"id": 4, "name": "Smartboard", "surface": "screen", "dirt": ["fingerprints"], "adjoins": [3]}
    ]}
  ]
}
