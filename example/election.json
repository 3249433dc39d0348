{
  "title": "The National Book Prize",
  "shortlist": [
    "A Winter Almanac", "Harbour Lights", "Small Hours",
    "The Glass Orchard", "The Salt Road", "Undertow"
  ],
  "judges": [
    { "name": "Amara" },
    { "name": "Ben", "conflicts": ["The Salt Road"] },
    { "name": "Chloé" },
    { "name": "Dev" },
    { "name": "Elin" }
  ],
  "places": 3,
  "tie_rule": "countback",
  "tie_order": [
    "Undertow", "Small Hours", "The Salt Road",
    "A Winter Almanac", "The Glass Orchard", "Harbour Lights"
  ]
}
