# Roads, with the minutes each way
road, Ashby, Bramley, 12
road, Bramley, Market Square, 15, 18
road, Market Square, Surgery, 4
road, Coldwell, Market Square, 20
road, Coldwell, Ashby, 14
road, Surgery, County Hospital, 25

# Volunteers, and the hours that they offer
volunteer, Ann Lee, Ashby, seats 3
volunteer, Raj Shah, Coldwell, seats 2, wheelchairs 1
hours, Ann Lee, mon, 08:30-13:00
hours, Ann Lee, thu, 13:00-17:00
hours, Raj Shah, mon, 09:00-15:00

# Trips out and home again, and rides one way
trip, Mrs Patel, mon, Ashby, 09:00-09:20, Surgery, by 10:00, back 11:00-11:30, by 12:30
trip, Tom Reed, mon, Bramley, 09:10-09:40, Market Square, by 10:15, back 11:15-11:45, by 12:30, companions 1
trip, Eve Cole, mon, Coldwell, 09:30-10:00, County Hospital, by 11:00, back 12:30-13:00, by 14:15, wheelchair
ride, Sam Okoro, thu, Bramley, 14:00-14:20, Surgery, by 15:00, wheelchair

# A late booking, fitted in around the others
ride, Jo Hart, thu, Bramley, 14:00-14:20, Surgery, by 15:00, standby
