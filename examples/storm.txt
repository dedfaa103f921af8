Closures
employee  from              to                announcement  closed
mei       2027-08-10 12:00  2027-08-11 00:00  KEL-1         home
mei       2027-08-10 15:00  2027-08-11 00:00  TPE-1         route, office
jun       2027-08-10 15:00  2027-08-11 00:00  TPE-1         office

Pay
employee  from              to                minutes  kind      rate   amount  announcement  booking
mei       2027-08-10 09:00  2027-08-10 12:00      180  ordinary     1   900.00
mei       2027-08-10 12:00  2027-08-10 13:30       90  storm        2   900.00  KEL-1
mei       2027-08-10 13:30  2027-08-10 17:00      210  excused      1  1050.00  KEL-1
mei                                                    total           2850.00
jun       2027-08-10 09:00  2027-08-10 12:30      210  ordinary     1   980.00
jun       2027-08-10 12:30  2027-08-10 13:00       30  absent       0     0.00
jun       2027-08-10 13:00  2027-08-10 15:00      120  leave        1   560.00                L-17
jun       2027-08-10 15:00  2027-08-10 17:00      120  excused      1   560.00  TPE-1         L-17
jun                                                    total           2100.00

Leave handed back
employee  from              to                minutes  kind    announcement  booking
jun       2027-08-10 15:00  2027-08-10 17:00      120  annual  TPE-1         L-17

Work outside shifts, not paid here
employee  minutes
mei            10
