{
  "max_pause_seconds": 120,
  "hosts": [
    {"name": "east", "copy_limit": 2},
    {"name": "west", "copy_limit": 1}
  ],
  "services": [
    {"name": "db"},
    {"name": "api", "relies_on": ["db"]},
    {"name": "web", "relies_on": ["api"]},
    {"name": "mail"}
  ],
  "volumes": [
    {"name": "tables", "host": "east", "writers": ["db"]},
    {"name": "journal", "host": "east", "writers": ["db"]},
    {"name": "uploads", "host": "east", "writers": ["web", "api"]},
    {"name": "inboxes", "host": "west", "writers": ["mail"]},
    {"name": "archive", "host": "west", "writers": []}
  ]
}
