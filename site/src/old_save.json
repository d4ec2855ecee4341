{"seed":874213905,"turns":[
{"week":{"seats":[0,1,2,3,4,5,6,7,8,9,10,11],"hens":[0,1,2,3,4,5,6,7,8,9,10,11]}},
{"week":{"seats":[7,6,5,1,10,9,0,2,3,8,4,11],"hens":[6,3,7,8,10,2,1,0,9,5,4,11]}},
{"week":{"seats":[3,6,11,8,10,1,0,5,4,7,2,9],"hens":[6,5,10,0,8,7,1,9,3,11,4,2]}},
{"week":{"seats":[11,3,2,1,8,5,0,7,6,9,10,4],"hens":[6,3,2,1,11,5,8,7,4,9,10,0]}},
{"breed":[1,4,8,10]},
{"week":{"seats":[0,1,2,3,4,5,6,7,8,9,10,11],"hens":[0,1,2,3,4,5,6,7,8,9,10,11]}},
{"week":{"seats":[11,1,9,4,3,5,2,6,0,10,7,8],"hens":[8,1,6,4,3,5,7,10,11,2,9,0]}},
{"week":{"seats":[9,11,10,6,7,3,1,0,2,5,4,8],"hens":[7,6,8,5,10,9,3,4,11,0,2,1]}},
{"week":{"seats":[7,1,3,5,2,6,11,10,4,8,0,9],"hens":[10,1,4,2,8,3,5,0,9,11,7,6]}},
{"breed":[0,2,3,4]},
{"week":{"seats":[0,1,2,3,4,5,6,7,8,9,10,11],"hens":[0,1,2,3,4,5,6,7,8,9,10,11]}},
{"week":{"seats":[1,6,8,0,9,7,4,3,10,5,2,11],"hens":[3,0,10,7,6,9,1,5,2,4,8,11]}},
{"week":{"seats":[3,9,7,5,10,8,11,6,4,0,1,2],"hens":[9,10,11,0,8,3,7,2,5,1,4,6]}},
{"week":{"seats":[0,7,4,5,6,2,1,8,9,11,10,3],"hens":[0,6,5,11,2,3,4,1,7,8,10,9]}},
{"breed":[0,2,5,10]},
{"week":{"seats":[0,1,2,3,4,5,6,7,8,9,10,11],"hens":[0,1,2,3,4,5,6,7,8,9,10,11]}},
{"week":{"seats":[2,9,5,0,3,1,4,10,8,7,6,11],"hens":[3,5,0,4,6,2,10,9,8,1,7,11]}},
{"week":{"seats":[9,1,0,11,8,10,7,3,2,5,4,6],"hens":[2,1,8,7,10,9,11,6,4,0,5,3]}},
{"week":{"seats":[5,1,8,6,10,7,0,4,9,2,11,3],"hens":[6,1,9,11,7,0,3,5,2,8,4,10]}},
{"breed":[0,1,6,9]},
{"week":{"seats":[0,5,1,8,7,2,10,11,9,6,3,4],"hens":[0,2,5,10,11,1,9,4,3,8,6,7]}}
],"seating":{"seats":[0,5,1,8,7,2,10,11,9,6,3,4],"hens":[0,2,5,10,11,1,9,4,3,8,6,7]},"picks":[]}
