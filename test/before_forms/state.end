
4011715241 15689 30 2 4733
