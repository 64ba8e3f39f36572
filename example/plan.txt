day 2027-01-08

# These are assumed until the log shows today's pace.
cleaning 30
inspection 10

room 101 out 09:00: king
room 102 out 09:30: twin
room 103 out 10:00: king
room 104 out 11:00: twin
room 105 out 11:00: king
room 106 out 11:00: twin
room 107 out 11:00: king
room 108 out 11:00: king accessible
room 201: king
room 202 out 09:30: twin
room 203 out 10:30: king view
room 204 out 11:00: twin view
room 205 out 11:00: king
room 206 out 11:00: twin
room 207 out 11:00: king
room 208 out 11:00: twin
room 301 out 08:00: king view
room 302 out 10:00: twin view
room 303 out 10:00: king
room 304 out 11:00: twin
room 305 out 11:00: king
room 306 out 11:00: twin
room 307 out 12:30: suite view
room 308 out 14:00: suite view

connect 207 208
connect 305 306

attendant Maria: 101 102 103 104 105 106 107 108
attendant Dmitri: 201 202 203 204 205 206 207 208
attendant Grace: 301 302 303 304 305 306 307 308

shift Maria: 08:00 to 16:00
break Maria: 12:30 to 13:00
shift Dmitri: 08:00 to 16:00
break Dmitri: 13:00 to 13:30
shift Grace: 09:00 to 17:00
break Grace: 13:30 to 14:00

guest 11:15 Mr Adeyemi: any
guest 11:30 Ms Novak: twin
guest 11:30 Dr Haddad: king
guest 11:45 Mr Silva: twin
guest 12:00 Ms Lindqvist: any
guest 12:15 Mr Tanaka: king view
guest 12:50 Mrs Whitlock: accessible
guest 13:00 Okafor family: king + twin
guest 13:00 Ms Romano: king view
guest 13:30 Mr Berger: twin
guest 13:45 Ms Castellanos: suite
guest 14:00 Nguyen family: king + twin
guest 14:30 Mr Doyle: king
guest 15:00 Ms Petrov: twin view
guest 15:30 Mr Achterberg: any
guest 17:00 Dr Mehta: suite
