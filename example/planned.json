{
  "status": "planned",
  "branch": "retry",
  "target": "2027-01-07T14:00:00Z",
  "total_bytes": 51200,
  "snapshot": {
    "id": "nightly",
    "branch": "main",
    "start": 900,
    "finished_at": "2027-01-07T02:00:00Z",
    "bytes": 50000
  },
  "logs": [
    {
      "id": "001-002",
      "branch": "main",
      "start": 900,
      "end": 2500,
      "bytes": 900
    },
    {
      "id": "001",
      "branch": "retry",
      "start": 2500,
      "end": 3100,
      "bytes": 300
    }
  ]
}
