{
  "time_error_ms": 5000,
  "branches": [{"id": "main"}],
  "snapshots": [
    {"id": "nightly", "branch": "main", "start": 0, "end": 0, "finished_at": "2027-01-07T02:00:00Z", "bytes": 5000, "time_error_ms": 60000}
  ],
  "logs": [
    {"id": "a", "branch": "main", "start": 0, "end": 100, "finished_at": "2027-01-07T09:00:00Z", "bytes": 10},
    {"id": "b", "branch": "main", "start": 100, "end": 200, "finished_at": "2027-01-07T09:00:00Z", "bytes": 20},
    {"id": "c", "branch": "main", "start": 200, "end": 300, "finished_at": "2027-01-07T10:00:00Z", "bytes": 30}
  ]
}
