{
  "branches": [{"id": "main"}],
  "snapshots": [
    {"id": "nightly", "branch": "main", "start": 0, "end": 0, "finished_at": "2027-01-07T02:00:00.5Z", "bytes": 5000},
    {"id": "noon", "branch": "main", "start": 300, "end": 300, "finished_at": "2027-01-07T12:00:00.25Z", "bytes": 6000}
  ],
  "logs": [
    {"id": "a", "branch": "main", "start": 0, "end": 100, "finished_at": "2027-01-07T09:00:00.731942Z", "bytes": 10},
    {"id": "c", "branch": "main", "start": 200, "end": 300, "finished_at": "2027-01-07T11:00:00.4Z", "bytes": 30},
    {"id": "d", "branch": "main", "start": 300, "end": 400, "finished_at": "2027-01-07T13:00:00.999999999Z", "bytes": 40}
  ]
}
