{"id":"7414f162-c141-4e0f-a22e-6c299c058ba4","place":"/my-pieces/PIECE_ID#wishes","path":"/my-pieces/PIECE_ID","key":"PIECE_ID[]","presets":[],"changes":[[["first","message"],"{\"kind\":\"text\",\"isOptional\":false,\"names\":[],\"parts\":[],\"rowKey\":null,\"hasPassword\":false}",[0,"Dear Ann, with love.","Dear Ann, with love.",null,false,[]],[0,"See you soon","See you soon",null,false,[]]]],"fields":{"first.message":[{"label":"Your message to them","text":"See you soon"}]},"changedAt":1803891600442}
