Guests,Events,Address
Sam and Jo Lee plus two children,dinner only,"12 Elm St, Leeds"
Bob Fox,all,"4 Mill Lane, Ripon"
