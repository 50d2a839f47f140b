Guests,Invited to,Address,RSVP
Sam and Jo Lee plus two children,dinner only,"12 Elm St, Leeds LS1 4AB",2
"Priya and Dev Patel, son Rohan",all; Rohan ceremony only,"4 Mill Lane, York YO1 7HH",yes
Bob Fox + 1,evening,,
Mr and Mrs Okafor,,"9 Hill Rd, Bath BA1 5LT",
Tom Ray (maybe),all,,
