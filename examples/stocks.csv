name,frequency,pollination,regrow_by
Lentil,20%,self,2029
Barley,5%,self,2029
Bean,10%,self,2027
Oat,5%,self,2029
Wild rye,1%,cross,2034
Teff,20%,self,2019
