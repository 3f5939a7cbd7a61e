id,address,unit,postcode,status,price,beds,sqft,agent
A1,12 Oak Street,,62704,active,450000,3,1800,Ann
B1,12 OAK ST,,62704,active,450000,3,1820,Bo
A2,1 Elm Road,1,62704,active,250000,2,900,Ann
A3,1 Elm Road,2,62704,active,260000,2,900,Ann
