{
  "title": "Getting to work",
  "questions": [
    {"id": "works", "text": "Do you travel to work?", "choices": ["yes", "no"], "required": true,
     "jumps": {"no": "comments"}},
    {"id": "mode", "text": "How do you get there?", "choices": ["car", "bus", "train", "bike"],
     "jumps": {"car": "parking", "bike": "minutes"}, "if_skipped": "minutes"},
    {"id": "fare", "text": "What's the fare?", "next": "minutes"},
    {"id": "tokens", "text": "Do you pay with tokens?", "choices": ["yes", "no"]},
    {"id": "parking", "text": "Is parking free?", "choices": ["yes", "no"]},
    {"id": "minutes", "text": "How many minutes does it take?"},
    {"id": "comments", "text": "Anything else?"}
  ]
}
