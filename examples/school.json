{"entries":[
{"kind":"room","tag":"101","name":"Science lab"},
{"kind":"cart","tag":"CT-1","name":"Laptop cart","in":"101"},
{"kind":"case","tag":"CS-1","name":"Blue case","in":"CT-1"},
{"kind":"asset","tag":"A-1","name":"ThinkPad","in":"CS-1"},
{"kind":"asset","tag":"A-2","name":"Charger","in":"CS-1"},
{"kind":"asset","tag":"A-3","name":"Microscope","in":"101"},
{"kind":"room","tag":"102","name":"Library"},
{"kind":"asset","tag":"A-4","name":"Projector","in":"102"},
{"kind":"asset","tag":"A-5","name":"Camera","with":"Ann Lee","from":"102"}
]}
