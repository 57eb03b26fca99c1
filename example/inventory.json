{
  "branches": [
    {"id": "main"},
    {"id": "retry", "fork": {"parent": "main", "position": 2500, "restored_to": "2027-01-07T10:30:00+01:00"}}
  ],
  "snapshots": [
    {"id": "nightly", "branch": "main", "start": 900, "end": 1000, "finished_at": "2027-01-07T02:00:00Z", "bytes": 50000},
    {"id": "noon", "branch": "main", "start": 3900, "end": 4000, "finished_at": "2027-01-07T12:00:00Z", "bytes": 52000}
  ],
  "logs": [
    {"id": "001", "branch": "main", "start": 0, "end": 2000, "finished_at": "2027-01-07T09:00:00Z", "bytes": 800},
    {"id": "002", "branch": "main", "start": 2000, "end": 3000, "finished_at": "2027-01-07T10:00:00Z", "bytes": 400},
    {"id": "001-002", "branch": "main", "start": 0, "end": 3000, "finished_at": "2027-01-07T10:00:00Z", "bytes": 900},
    {"id": "004", "branch": "main", "start": 3800, "end": 4200, "finished_at": "2027-01-07T12:30:00Z", "bytes": 200},
    {"id": "001", "branch": "retry", "start": 2500, "end": 3100, "finished_at": "2027-01-07T10:00:00-05:00", "bytes": 300}
  ]
}
