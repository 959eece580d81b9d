{"interview": "farm", "audience": "schools", "status": "withdrawn"}
