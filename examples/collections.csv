name,frequency,pollination,target,plant_space
Highland maize,5%,cross,,0.25
Pearl millet,2%,cross,,0.1
Black barley,1/30,self,1%,0.05
Climbing bean,10%,self,,0.2
Wild rye,8%,cross,20%,0.05
