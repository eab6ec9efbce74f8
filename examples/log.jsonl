{"at": "2027-01-02T07:00:00Z", "vessel": "Skua", "event": "join", "person": "Ann", "duties": ["coxswain"]}
{"at": "2027-01-02T07:00:00Z", "vessel": "Skua", "event": "join", "person": "Bo", "duties": ["hose"]}
{"at": "2027-01-02T07:00:00Z", "vessel": "Skua", "event": "join", "person": "Cy"}
{"at": "2027-01-02T07:00:00Z", "vessel": "Skua", "event": "join", "person": "Di"}
{"at": "2027-01-02T08:00:00Z", "vessel": "Skua", "event": "drill", "drill": "fire", "attendees": ["Ann", "Bo", "Cy", "Di"]}
{"at": "2027-01-02T08:30:00Z", "vessel": "Skua", "event": "drill", "drill": "rescue boat", "attendees": ["Ann"]}
{"at": "2027-01-04T07:00:00Z", "vessel": "Tern", "event": "join", "person": "Ed", "duties": ["hose"]}
{"at": "2027-01-04T07:00:00Z", "vessel": "Tern", "event": "join", "person": "Flo"}
{"at": "2027-01-04T08:00:00Z", "vessel": "Tern", "event": "drill", "drill": "fire", "attendees": ["Ed", "Flo"]}
{"at": "2027-01-07T18:00:00Z", "vessel": "Tern", "event": "leave", "person": "Ed"}
{"at": "2027-01-07T18:00:00Z", "vessel": "Tern", "event": "leave", "person": "Flo"}
{"at": "2027-01-08T06:00:00Z", "vessel": "Skua", "event": "leave", "person": "Bo"}
{"at": "2027-01-08T06:00:00Z", "vessel": "Skua", "event": "join", "person": "Ed", "duties": ["hose"]}
{"at": "2027-01-08T06:00:00Z", "vessel": "Skua", "event": "join", "person": "Flo"}
{"at": "2027-01-08T07:00:00Z", "vessel": "Skua", "event": "sail"}
{"at": "2027-01-08T11:00:00Z", "vessel": "Skua", "event": "swap", "person": "Ann", "other": "Cy"}
