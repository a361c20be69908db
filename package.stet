stet 55

limits demo/station.stet
  may connect to 127.0.0.1:$--port
  may read $1, $2, $--next
