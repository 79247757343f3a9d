{
  "name": "CS 101",
  "time_zone": "America/New_York",
  "free_days": 5,
  "penalties": [10, 25, 50, 100],
  "drop_lowest": true,
  "students": ["ann", "bob", "cy"],
  "assignments": [
    { "name": "hw1", "due": "2027-01-29 23:59", "weight": 20 },
    { "name": "hw2", "due": "2027-02-19 23:59", "weight": 20, "cap": 2 },
    { "name": "hw3", "due": "2027-03-12 23:59", "weight": 20 },
    { "name": "project", "due": "2027-04-30 17:00", "weight": 60, "cap": 3, "can_drop": false }
  ]
}
