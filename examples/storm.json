{
  "districts": [
    "Keelung/Qidu", "New Taipei/Xizhi", "New Taipei/Banqiao", "Taipei/Nangang", "Taipei/Xinyi"
  ],
  "policy": {
    "storm_rate": 2,
    "excused_rate": 1,
    "remote_work": "storm_if_home_closed",
    "leave": {
      "annual": {"rate": 1},
      "sick": {"rate": 0.5},
      "maternity": {"rate": 1, "handed_back": false}
    }
  },
  "announcements": [
    {
      "id": "KEL-1", "announced": "2027-08-10 10:30", "areas": ["Keelung"],
      "hours": {"from": "2027-08-10 12:00", "to": "2027-08-10 24:00"}
    },
    {
      "id": "TPE-1", "announced": "2027-08-10 13:15", "areas": ["Taipei"],
      "hours": {"from": "2027-08-10 15:00", "to": "2027-08-10 24:00"}
    }
  ],
  "employees": [
    {
      "id": "mei", "hourly_wage": 300,
      "home": "Keelung/Qidu", "office": "Taipei/Xinyi",
      "route": ["New Taipei/Xizhi", "Taipei/Nangang"],
      "shifts": [{"from": "2027-08-10 09:00", "to": "2027-08-10 17:00"}],
      "worked": [{"site": "office", "hours": {"from": "2027-08-10 08:50", "to": "2027-08-10 13:30"}}]
    },
    {
      "id": "jun", "hourly_wage": 280,
      "home": "New Taipei/Banqiao", "office": "Taipei/Xinyi", "route": [],
      "shifts": [{"from": "2027-08-10 09:00", "to": "2027-08-10 17:00"}],
      "worked": [{"site": "remote", "hours": {"from": "2027-08-10 09:00", "to": "2027-08-10 12:30"}}],
      "leave": [
        {
          "id": "L-17", "kind": "annual", "charged_minutes": 240,
          "hours": {"from": "2027-08-10 13:00", "to": "2027-08-10 17:00"}
        }
      ]
    }
  ]
}
