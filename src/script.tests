import ./samples

fn flaw_after(old_text: Str, new_text: Str) -> Text? {
  json.decode<Script>(samples.short_json.replace(old_text, new_text)).flaw()
}

expect samples.short().flaw() is none

test "a script's ids are distinct" {
  expect flaw_after(`"id": "bo"`, `"id": "al"`) == "Two actors are called al."
  expect flaw_after(`"id": "barn"`, `"id": "field"`) == "Two places are called field."
  expect flaw_after(`"id": "shave"`, `"id": "fire"`) == "Two changes are called fire."
}

test "a scene is in order, and needs only what the script has" {
  expect flaw_after(`"number": 2`, `"number": 3`) == "Scene 3 should be numbered 2."
  expect flaw_after(`["al", "bo"]`, `["al", "al"]`) == "Scene 2 lists al twice."
  expect flaw_after(`["al", "bo"]`, `["di"]`) == "Scene 2 needs di, who isn't one of the actors."
  expect flaw_after(`"id": "house"`, `"id": "home"`)
    == "Scene 1 is set in house, which isn't one of the places."
}

test "a change happens on camera" {
  expect flaw_after(`"scene": 4`, each(`"scene": 3`, `"scene": 9`))
    == "The change fire must happen in a scene that shows what it changes."
}
