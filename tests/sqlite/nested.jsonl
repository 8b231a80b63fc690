{"id":1,"customer":"Zoë \"1\"","items":[{"sku":"sku3","tags":[{"tag":"tag16"}]},{"sku":"sku2","tags":[]}],"payments":[{"cents":500}]}
{"id":2,"customer":"Zoë \"2\"","items":[{"sku":"sku1","tags":[{"tag":"tag17"}]},{"sku":"sku2","tags":[{"tag":"tag11"}]},{"sku":"sku0","tags":[{"tag":"tag21"},{"tag":"tag4"}]},{"sku":"sku1","tags":[]},{"sku":"sku3","tags":[]}],"payments":[{"cents":500},{"cents":500}]}
{"id":3,"customer":"Zoë \"3\"","items":[],"payments":[{"cents":500},{"cents":500}]}
{"id":4,"customer":"Zoë \"4\"","items":[{"sku":"sku1","tags":[{"tag":"tag20"},{"tag":"tag3"}]},{"sku":"sku2","tags":[{"tag":"tag8"}]},{"sku":"sku0","tags":[{"tag":"tag24"},{"tag":"tag7"}]},{"sku":"sku1","tags":[{"tag":"tag12"}]}],"payments":[{"cents":500},{"cents":500}]}
{"id":5,"customer":null,"items":[{"sku":"sku2","tags":[{"tag":"tag22"},{"tag":"tag5"}]},{"sku":"sku1","tags":[{"tag":"tag23"},{"tag":"tag6"}]},{"sku":"sku1","tags":[{"tag":"tag9"}]},{"sku":"sku0","tags":[]},{"sku":"sku0","tags":[]}],"payments":[{"cents":500},{"cents":500}]}
{"id":6,"customer":"Zoë \"6\"","items":[{"sku":"sku0","tags":[{"tag":"tag15"}]},{"sku":"sku3","tags":[{"tag":"tag13"}]},{"sku":"sku3","tags":[{"tag":"tag19"},{"tag":"tag2"}]},{"sku":"sku2","tags":[]}],"payments":[{"cents":500}]}
{"id":7,"customer":"Zoë \"7\"","items":[],"payments":[{"cents":500},{"cents":500}]}
{"id":8,"customer":"Zoë \"8\"","items":[],"payments":[{"cents":500},{"cents":500}]}
{"id":9,"customer":"Zoë \"9\"","items":[],"payments":[]}
{"id":10,"customer":null,"items":[{"sku":"sku3","tags":[{"tag":"tag10"}]},{"sku":"sku0","tags":[{"tag":"tag1"},{"tag":"tag18"}]},{"sku":"sku2","tags":[{"tag":"tag14"}]},{"sku":"sku3","tags":[]}],"payments":[]}
{"id":11,"customer":"Zoë \"11\"","items":[],"payments":[]}
{"id":12,"customer":"Zoë \"12\"","items":[],"payments":[]}
