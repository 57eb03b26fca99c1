{
  "status": "unrecoverable",
  "branch": "main",
  "target": "2027-01-07T11:00:00Z",
  "reason": "log_gap",
  "nearest_before": "2027-01-07T10:00:00Z",
  "nearest_after": "2027-01-07T12:00:00Z"
}
