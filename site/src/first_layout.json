{"plant":{"circuits":[{"id":100,"name":"Main","limit":1000}],"batteries":[{"id":200,"name":"Big","circuit":100,"rated_watts":600,"rated_minutes":30,"health":100},{"id":201,"name":"Small","circuit":100,"rated_watts":100,"rated_minutes":10,"health":50}],"machines":[{"id":0,"name":"Switch","kind":"switch","battery":200,"watts":100,"start_watts":100,"stop_minutes":1,"start_minutes":1,"relies_on":[],"is_on":true},{"id":1,"name":"Database","kind":"server","battery":200,"watts":300,"start_watts":700,"stop_minutes":3,"start_minutes":4,"relies_on":[],"switch":0,"is_on":true},{"id":2,"name":"App","kind":"server","battery":200,"watts":200,"start_watts":400,"stop_minutes":2,"start_minutes":3,"relies_on":[1],"switch":0,"is_on":true},{"id":3,"name":"Camera","kind":"server","battery":201,"watts":100,"start_watts":300,"stop_minutes":1,"start_minutes":2,"relies_on":[],"switch":0,"is_on":true},{"id":4,"name":"Spare","kind":"server","battery":200,"watts":150,"start_watts":250,"stop_minutes":1,"start_minutes":1,"relies_on":[],"switch":0,"is_on":false}]},"run":{"outage":{"circuits":[{"id":100,"name":"Main","limit":1200}],"batteries":[{"id":200,"name":"Big","circuit":100,"rated_watts":600,"rated_minutes":30,"health":100},{"id":201,"name":"Small","circuit":100,"rated_watts":100,"rated_minutes":10,"health":50}],"units":[{"machine":{"id":0,"name":"Switch","kind":"switch","battery":200,"watts":100,"start_watts":100,"stop_minutes":1,"start_minutes":1,"relies_on":[],"is_on":true},"circuit":100,"state":"on","since":1803891600,"went_dark":1803891600},{"machine":{"id":1,"name":"Database","kind":"server","battery":200,"watts":300,"start_watts":700,"stop_minutes":3,"start_minutes":4,"relies_on":[],"switch":0,"is_on":true},"circuit":100,"state":"starting","since":1803891600,"went_dark":1803891600},{"machine":{"id":2,"name":"App","kind":"server","battery":200,"watts":200,"start_watts":400,"stop_minutes":2,"start_minutes":3,"relies_on":[1],"switch":0,"is_on":true},"circuit":100,"state":"off","since":1803891600,"went_dark":1803891600},{"machine":{"id":3,"name":"Camera","kind":"server","battery":201,"watts":100,"start_watts":300,"stop_minutes":1,"start_minutes":2,"relies_on":[],"switch":0,"is_on":true},"circuit":100,"state":"off","since":1803891600,"went_dark":1803891600},{"machine":{"id":4,"name":"Spare","kind":"server","battery":200,"watts":150,"start_watts":250,"stop_minutes":1,"start_minutes":1,"relies_on":[],"switch":0,"is_on":false},"circuit":100,"state":"off","since":1803891600}],"phase":"restart"},"cut":{"at":1803891600,"readings":[[201,{"percent":90,"at":1803891600}]]},"urgent":[201]}}
