Guests,Events,Address
Robert Fox,all,"4 Mill Lane, Ripon"
Ann and Max Wu,all; Max ceremony only,"9 Hill Rd, York"
