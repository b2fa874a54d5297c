{"id":"7414f162-c141-4e0f-a22e-6c299c058ba4","place":"/my-pieces/PIECE_ID#wishes","path":"/my-pieces/PIECE_ID","key":"PIECE_ID[]","presets":[],"changes":[[["first","message"],"{\"kind\":\"text\",\"isOptional\":false,\"names\":[],\"parts\":[],\"rowKey\":null,\"hasPassword\":false}",[0,"Dear Ann, with love.","Dear Ann, with love.",null,false,[]],[0,"See you soon","See you soon",null,false,[]]],[["first","typed_for"],"{\"kind\":\"list\",\"isOptional\":false,\"names\":[],\"parts\":[{\"kind\":\"record\",\"isOptional\":false,\"names\":[\"part\",\"to\"],\"parts\":[{\"kind\":\"parsed\",\"isOptional\":false,\"names\":[],\"parts\":[],\"rowKey\":null,\"hasPassword\":false},{\"kind\":\"record\",\"isOptional\":false,\"names\":[\"known\",\"id\"],\"parts\":[{\"kind\":\"record\",\"isOptional\":false,\"names\":[\"name\",\"has_email\",\"handle\"],\"parts\":[{\"kind\":\"text\",\"isOptional\":false,\"names\":[],\"parts\":[],\"rowKey\":null,\"hasPassword\":false},{\"kind\":\"flag\",\"isOptional\":false,\"names\":[],\"parts\":[],\"rowKey\":null,\"hasPassword\":false},{\"kind\":\"text\",\"isOptional\":false,\"names\":[],\"parts\":[],\"rowKey\":null,\"hasPassword\":false}],\"rowKey\":null,\"hasPassword\":false},{\"kind\":\"text\",\"isOptional\":true,\"names\":[],\"parts\":[],\"rowKey\":null,\"hasPassword\":false}],\"rowKey\":null,\"hasPassword\":false}],\"rowKey\":null,\"hasPassword\":false}],\"rowKey\":null,\"hasPassword\":false}",[0,"","",null,false,[]],[0,"","",null,false,[[0,"","",null,false,[[0,"message","message",null,false,[]],[0,"","",null,false,[[0,"","",null,false,[[0,"Ann","Ann",null,false,[]],[0,"true","true",null,false,[]],[0,"ann@example.com","ann@example.com",null,false,[]]]],[1,"ANNS_ID","ANNS_ID",null,false,[]]]]]]]]]],"fields":{"first.message":[{"label":"Your message to them","text":"See you soon"}]},"changedAt":1803891600442}
