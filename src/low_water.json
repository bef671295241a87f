{
  "title": "Low Water",
  "logline": "A surveyor comes home to a tidal island to sell her drowned mother's boatyard, and finds that someone moved the posts that mark the way across.",
  "budget": 180000,
  "rates": {"crew_day": 5000, "overtime_quarter_hour": 250, "km": 15, "unshot_eighth": 2500},
  "season": {"sunrise": "06:50", "sunset": "18:40", "drift_minutes": 2, "rain_percent": 35},
  "actors": [
    {"id": "mara", "name": "Mara Quill, a marine surveyor", "day_rate": 1400, "away": []},
    {"id": "tom", "name": "Tom Quill, her uncle", "day_rate": 1200, "away": []},
    {"id": "iris", "name": "Iris Vane, a developer", "day_rate": 3800, "away": [1, 2, 3, 4, 5, 6, 16, 17, 18, 19, 20]},
    {"id": "finn", "name": "Finn, the ferry boy", "day_rate": 450, "away": [1, 2, 11, 12]},
    {"id": "edda", "name": "Edda Rowe, the landlady", "day_rate": 800, "away": [13, 14, 15, 16, 17, 18, 19, 20]},
    {"id": "okoro", "name": "Sergeant Okoro", "day_rate": 700, "away": [8, 9]}
  ],
  "places": [
    {"id": "cottage", "name": "The Quills' cottage", "is_indoors": true, "east_km": 2, "north_km": 1, "closed": []},
    {"id": "shed", "name": "The boat shed", "is_indoors": true, "east_km": 4, "north_km": -3, "closed": []},
    {"id": "pub", "name": "The Drowned Bell", "is_indoors": true, "east_km": -3, "north_km": 2, "closed": [5, 6, 12, 13, 19, 20]},
    {"id": "chapel", "name": "The chapel hall", "is_indoors": true, "east_km": -8, "north_km": 6, "closed": [1, 2, 3, 4, 5, 6, 7, 12, 13, 14, 15, 19, 20]},
    {"id": "hotel", "name": "The Grand Hotel, on the mainland", "is_indoors": true, "east_km": -26, "north_km": -9, "closed": []},
    {"id": "quay", "name": "The quay", "is_indoors": false, "east_km": 5, "north_km": -3, "closed": []},
    {"id": "causeway", "name": "The causeway, at spring tides", "is_indoors": false, "east_km": -12, "north_km": -4, "closed": [1, 5, 6, 7, 8, 9, 10, 11, 12, 13, 14, 15, 19, 20]},
    {"id": "marsh", "name": "The salt marsh", "is_indoors": false, "east_km": -6, "north_km": 13, "closed": []},
    {"id": "light", "name": "Gannet Point lighthouse", "is_indoors": false, "east_km": 17, "north_km": 11, "closed": []}
  ],
  "changes": [
    {"id": "shave", "scene": 17, "subject": {"actor": "tom"}, "what": "Tom shaves off the beard that he's had for thirty years.", "restore_cost": 2500},
    {"id": "fire", "scene": 25, "subject": {"place": "shed"}, "what": "The boat shed burns to its ribs.", "restore_cost": 14000},
    {"id": "haircut", "scene": 32, "subject": {"actor": "mara"}, "what": "Mara crops her scorched hair.", "restore_cost": 1800}
  ],
  "scenes": [
    {"number": 1, "place": "causeway", "light": "dawn", "cast": ["mara"], "eighths": 6, "minutes": 75, "action": "Mara drives across with the tide at her wheels and an urn on the seat."},
    {"number": 2, "place": "quay", "light": "day", "cast": ["mara", "finn"], "eighths": 12, "minutes": 150, "action": "A boy charges her a pound to park on her own mother's quay."},
    {"number": 3, "place": "cottage", "light": "any", "cast": ["mara"], "eighths": 9, "minutes": 120, "action": "Every clock in the house is set to high water."},
    {"number": 4, "place": "shed", "light": "any", "cast": ["mara", "tom"], "eighths": 26, "minutes": 270, "action": "She finds Tom living under a boat that he has been building since 1994."},
    {"number": 5, "place": "pub", "light": "night", "cast": ["mara", "edda", "finn"], "eighths": 22, "minutes": 240, "action": "At the wake, nobody will say how her mother came to be out in the fog."},
    {"number": 6, "place": "cottage", "light": "any", "cast": ["mara", "okoro"], "eighths": 18, "minutes": 195, "action": "Okoro returns her mother's things. The tide table has a page torn out."},
    {"number": 7, "place": "hotel", "light": "day", "cast": ["mara", "iris"], "eighths": 24, "minutes": 240, "action": "Iris offers twice what the yard is worth, if Mara signs by the equinox."},
    {"number": 8, "place": "marsh", "light": "day", "cast": ["tom", "finn"], "eighths": 14, "minutes": 195, "action": "Tom teaches Finn to read the channels by the birds."},
    {"number": 9, "place": "shed", "light": "any", "cast": ["mara", "tom"], "eighths": 20, "minutes": 210, "action": "She tells him about the offer. He goes on planing the same plank."},
    {"number": 10, "place": "pub", "light": "any", "cast": ["edda", "okoro"], "eighths": 15, "minutes": 150, "action": "Edda and Okoro agree again on what they saw that night."},
    {"number": 11, "place": "light", "light": "dusk", "cast": ["mara"], "eighths": 4, "minutes": 60, "action": "Mara can't bring herself to open the urn."},
    {"number": 12, "place": "cottage", "light": "night", "cast": ["mara", "tom"], "eighths": 21, "minutes": 240, "action": "Over supper, Tom lets slip that there was a second will."},
    {"number": 13, "place": "shed", "light": "day", "cast": ["iris", "tom"], "eighths": 19, "minutes": 195, "action": "Iris measures the shed. Tom calls her by a name she hasn't used in years."},
    {"number": 14, "place": "quay", "light": "day", "cast": ["mara", "edda"], "eighths": 13, "minutes": 150, "action": "Edda warns Mara to sell up and go home."},
    {"number": 15, "place": "causeway", "light": "day", "cast": ["mara", "finn"], "eighths": 17, "minutes": 240, "action": "Finn shows her where the marker posts were moved."},
    {"number": 16, "place": "pub", "light": "any", "cast": ["mara", "edda", "tom"], "eighths": 23, "minutes": 255, "action": "Edda tells Tom to speak at the meeting, or she will."},
    {"number": 17, "place": "cottage", "light": "any", "cast": ["tom"], "eighths": 5, "minutes": 120, "action": "Tom finds his sister's scissors and shaves."},
    {"number": 18, "place": "chapel", "light": "any", "cast": ["mara", "tom", "iris", "edda", "okoro"], "eighths": 34, "minutes": 390, "action": "The island votes on the marina. Tom stands up, and nobody knows him."},
    {"number": 19, "place": "quay", "light": "dusk", "cast": ["iris", "tom"], "eighths": 8, "minutes": 75, "action": "Iris asks Tom why he never wrote."},
    {"number": 20, "place": "marsh", "light": "day", "cast": ["mara", "okoro"], "eighths": 16, "minutes": 195, "action": "They dig a missing marker post out of the mud."},
    {"number": 21, "place": "hotel", "light": "any", "cast": ["iris", "finn"], "eighths": 14, "minutes": 150, "action": "Finn comes to collect what he was promised for moving the posts."},
    {"number": 22, "place": "shed", "light": "night", "cast": ["mara", "finn"], "eighths": 16, "minutes": 195, "action": "Mara finds the will inside the hull, and Finn hiding beside it."},
    {"number": 23, "place": "pub", "light": "night", "cast": ["tom", "edda"], "eighths": 12, "minutes": 135, "action": "Edda pours Tom's first drink in thirty years. He leaves it."},
    {"number": 24, "place": "cottage", "light": "any", "cast": ["mara", "finn"], "eighths": 18, "minutes": 180, "action": "Finn confesses. He thought it would only strand a surveyor."},
    {"number": 25, "place": "shed", "light": "night", "cast": ["mara", "tom", "finn"], "eighths": 11, "minutes": 390, "action": "A lamp goes over. They drag the boat out as the roof comes down."},
    {"number": 26, "place": "quay", "light": "night", "cast": ["okoro", "tom"], "eighths": 7, "minutes": 150, "action": "The island passes buckets, long after it's any use."},
    {"number": 27, "place": "shed", "light": "day", "cast": ["iris", "okoro"], "eighths": 15, "minutes": 180, "action": "In the ashes, Okoro asks Iris about her payments to a schoolboy."},
    {"number": 28, "place": "cottage", "light": "any", "cast": ["tom", "okoro"], "eighths": 17, "minutes": 180, "action": "Tom tries to take the blame for all of it."},
    {"number": 29, "place": "hotel", "light": "any", "cast": ["mara", "iris"], "eighths": 27, "minutes": 270, "action": "Mara lays the will on the table. It leaves half the yard to Iris."},
    {"number": 30, "place": "marsh", "light": "dawn", "cast": ["finn"], "eighths": 3, "minutes": 60, "action": "Finn runs for the mainland on a rising tide."},
    {"number": 31, "place": "light", "light": "day", "cast": ["tom", "okoro"], "eighths": 10, "minutes": 180, "action": "From the gallery, Tom spots the birds lifting off the north channel."},
    {"number": 32, "place": "cottage", "light": "any", "cast": ["mara"], "eighths": 4, "minutes": 90, "action": "Mara cuts off her burnt hair, and puts on her mother's oilskin."},
    {"number": 33, "place": "quay", "light": "day", "cast": ["mara", "tom"], "eighths": 13, "minutes": 240, "action": "They launch the unfinished boat."},
    {"number": 34, "place": "causeway", "light": "day", "cast": ["mara", "tom", "finn"], "eighths": 20, "minutes": 345, "action": "They find Finn on the refuge box, with the water at his knees."},
    {"number": 35, "place": "cottage", "light": "night", "cast": ["mara", "tom", "finn"], "eighths": 16, "minutes": 180, "action": "Three people in blankets, and nothing left to hide."},
    {"number": 36, "place": "chapel", "light": "any", "cast": ["mara", "finn", "okoro"], "eighths": 22, "minutes": 240, "action": "At the inquest, Mara speaks for the boy."},
    {"number": 37, "place": "shed", "light": "day", "cast": ["mara", "tom"], "eighths": 14, "minutes": 150, "action": "They pace out a new shed, and argue about the door."},
    {"number": 38, "place": "marsh", "light": "day", "cast": ["finn", "okoro"], "eighths": 8, "minutes": 135, "action": "Finn sets the posts back, one by one."},
    {"number": 39, "place": "light", "light": "dusk", "cast": ["mara", "tom"], "eighths": 7, "minutes": 75, "action": "Mara opens the urn. The wind is wrong, and they laugh until they cry."},
    {"number": 40, "place": "causeway", "light": "dawn", "cast": [], "eighths": 2, "minutes": 45, "action": "The tide closes over the road. Mara's car is still on the island."}
  ]
}
