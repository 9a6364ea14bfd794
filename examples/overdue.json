{
  "taken": "2027-01-08T09:00:00Z",
  "machines": 1,
  "running": [{"id": "r", "on": "1", "started": "2027-01-08T01:00:00Z", "limit": "2h"}],
  "waiting": [{"id": "a", "user": "ann", "machines": 1, "limit": "1h"}]
}
