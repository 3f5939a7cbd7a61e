id,address,unit,postcode,status,price,beds,sqft,agent
C7,12 North Oak St,,62704,active,425000,3,1850,Cy
A2,1 Elm Road,1,62704,active,250000,2,900,Ann
