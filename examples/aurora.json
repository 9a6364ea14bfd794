{
  "cluster": "Aurora",
  "taken": "2027-01-08T08:59:01Z",
  "machines": 32,
  "running": [
    {"id": "4101", "user": "ines", "name": "ocean-model", "on": "1-12", "started": "2027-01-08T01:00:00Z", "limit": "12h", "typical": "10h30m"},
    {"id": "4104", "user": "tomas", "name": "protein-fold", "on": "13-20", "started": "2027-01-08T07:30:00Z", "limit": "4h", "typical": "3h"},
    {"id": "4108", "user": "wei", "name": "galaxy-merge", "on": "21-24", "started": "2027-01-08T08:00:00Z", "limit": "7h", "typical": "5h"}
  ],
  "waiting": [
    {"id": "4110", "user": "amara", "name": "turbulence", "machines": 28, "limit": "4h", "typical": "3h"},
    {"id": "4111", "user": "jonas", "name": "genome-align", "machines": 8, "limit": "6h", "typical": "1h45m"},
    {"id": "4113", "user": "wei", "name": "dark-matter", "machines": 16, "limit": "12h", "typical": "5h"},
    {"id": "4114", "user": "priya", "name": "mesh-test", "machines": 4, "limit": "1h30m", "typical": "40m"},
    {"id": "4116", "user": "ines", "name": "ice-sheet", "machines": 12, "limit": "5h", "typical": "4h"},
    {"id": "4117", "user": "tomas", "name": "docking", "machines": 8, "limit": "3h"},
    {"id": "4119", "user": "noor", "name": "train-net", "machines": 12, "limit": "9h", "typical": "8h"},
    {"id": "4120", "user": "jonas", "name": "variant-call", "machines": 4, "limit": "2h", "typical": "1h"},
    {"id": "4122", "user": "amara", "name": "full-scale", "machines": 48, "limit": "1h"}
  ],
  "maintenance": [
    {"name": "rack 4 fans", "on": "29-32", "start": "2027-01-08T14:00:00Z", "end": "2027-01-08T17:00:00Z"},
    {"name": "power work", "start": "2027-01-09T00:00:00Z", "end": "2027-01-09T03:00:00Z"}
  ]
}
