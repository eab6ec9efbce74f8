{"at": "2027-01-08T06:00:00Z", "vessel": "Skua", "event": "leave", "person": "Bo"}
{"at": "2027-01-08T12:00:00Z", "vessel": "Skua", "event": "drill", "drill": "rescue boat", "attendees": ["Cy"]}
{"at": "2027-01-08T12:00:00Z", "vessel": "Skua", "event": "sail"}
{"at": "2027-01-08T13:00:00Z", "vessel": "Skua", "event": "sail"}
{"at": "2027-01-09T06:59:59Z", "vessel": "Skua", "event": "sail"}
{"at": "2027-01-09T07:00:00Z", "vessel": "Skua", "event": "sail"}
{"at": "2027-01-09T13:00:00Z", "vessel": "Skua", "event": "sail"}
{"at": "2027-01-10T06:00:00Z", "vessel": "Skua", "event": "leave", "person": "Ed"}
{"at": "2027-01-10T07:00:00Z", "vessel": "Skua", "event": "sail"}
