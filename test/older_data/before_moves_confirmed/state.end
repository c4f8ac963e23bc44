
1413072737 14231 7 3 13208
