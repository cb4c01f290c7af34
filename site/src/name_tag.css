.name-tag { display: flex; overflow: hidden; white-space: pre; }
bdi { overflow: hidden; text-overflow: ellipsis; }
.namesake { flex: none; }
