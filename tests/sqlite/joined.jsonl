[1,"Zoë \"1\"",11,"sku3","tag16",8,500]
[1,"Zoë \"1\"",22,"sku2",null,8,500]
[2,"Zoë \"2\"",1,"sku1","tag17",3,500]
[2,"Zoë \"2\"",10,"sku2","tag11",3,500]
[2,"Zoë \"2\"",12,"sku0","tag21",3,500]
[2,"Zoë \"2\"",12,"sku0","tag4",3,500]
[2,"Zoë \"2\"",21,"sku1",null,3,500]
[2,"Zoë \"2\"",23,"sku3",null,3,500]
[2,"Zoë \"2\"",1,"sku1","tag17",11,500]
[2,"Zoë \"2\"",10,"sku2","tag11",11,500]
[2,"Zoë \"2\"",12,"sku0","tag21",11,500]
[2,"Zoë \"2\"",12,"sku0","tag4",11,500]
[2,"Zoë \"2\"",21,"sku1",null,11,500]
[2,"Zoë \"2\"",23,"sku3",null,11,500]
[3,"Zoë \"3\"",null,null,null,6,500]
[3,"Zoë \"3\"",null,null,null,14,500]
[4,"Zoë \"4\"",5,"sku1","tag20",1,500]
[4,"Zoë \"4\"",5,"sku1","tag3",1,500]
[4,"Zoë \"4\"",6,"sku2","tag8",1,500]
[4,"Zoë \"4\"",16,"sku0","tag24",1,500]
[4,"Zoë \"4\"",16,"sku0","tag7",1,500]
[4,"Zoë \"4\"",17,"sku1","tag12",1,500]
[4,"Zoë \"4\"",5,"sku1","tag20",9,500]
[4,"Zoë \"4\"",5,"sku1","tag3",9,500]
[4,"Zoë \"4\"",6,"sku2","tag8",9,500]
[4,"Zoë \"4\"",16,"sku0","tag24",9,500]
[4,"Zoë \"4\"",16,"sku0","tag7",9,500]
[4,"Zoë \"4\"",17,"sku1","tag12",9,500]
[5,null,2,"sku2","tag22",4,500]
[5,null,2,"sku2","tag5",4,500]
[5,null,9,"sku1","tag23",4,500]
[5,null,9,"sku1","tag6",4,500]
[5,null,13,"sku1","tag9",4,500]
[5,null,20,"sku0",null,4,500]
[5,null,24,"sku0",null,4,500]
[5,null,2,"sku2","tag22",12,500]
[5,null,2,"sku2","tag5",12,500]
[5,null,9,"sku1","tag23",12,500]
[5,null,9,"sku1","tag6",12,500]
[5,null,13,"sku1","tag9",12,500]
[5,null,20,"sku0",null,12,500]
[5,null,24,"sku0",null,12,500]
[6,"Zoë \"6\"",4,"sku0","tag15",7,500]
[6,"Zoë \"6\"",7,"sku3","tag13",7,500]
[6,"Zoë \"6\"",15,"sku3","tag19",7,500]
[6,"Zoë \"6\"",15,"sku3","tag2",7,500]
[6,"Zoë \"6\"",18,"sku2",null,7,500]
[7,"Zoë \"7\"",null,null,null,2,500]
[7,"Zoë \"7\"",null,null,null,10,500]
[8,"Zoë \"8\"",null,null,null,5,500]
[8,"Zoë \"8\"",null,null,null,13,500]
[9,"Zoë \"9\"",null,null,null,null,null]
[10,null,3,"sku3","tag10",null,null]
[10,null,8,"sku0","tag1",null,null]
[10,null,8,"sku0","tag18",null,null]
[10,null,14,"sku2","tag14",null,null]
[10,null,19,"sku3",null,null,null]
[11,"Zoë \"11\"",null,null,null,null,null]
[12,"Zoë \"12\"",null,null,null,null,null]
