First name,Last name,Ceremony,Dinner,Party,Children,Address
Jo & Sam,Lee,,x,,2,"12 Elm Street, Leeds LS1 4AB"
Robert,Fox,,x,x,,"27 Quay St, Hull HU1 1AA"
Zoë,van der Berg,x,x,x,,"3 Oak Ave, Derby DE1 3AH"
