Both schedules are valid. Of 8 meetings, first fit placed 5 and the reshuffle places 6.

Meetings gained: 1
  2027-01-18 09:00-10:30  all-hands  cy  Atrium

Organizers to tell: 2
  ann
    2027-01-11 09:00-10:00  design-sync  Atrium -> Library
    2027-01-18 09:00-10:00  design-sync  Atrium -> Library
    2027-01-25 09:00-10:00  design-sync  Atrium -> Library
  bo
    2027-01-18 09:30-10:00  check-in  Library -> Nook

Still without a room: 2
  2027-01-18 09:45-12:00                training  dee  the rooms that suit it can't be spared
  2027-01-22 20:00 to 2027-01-23 01:00  party     bo   no room has its seats and equipment
