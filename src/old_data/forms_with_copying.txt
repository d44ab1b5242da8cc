limit {"id":"old","place":"/engineers/ENGINEER/limit#limit","path":"/engineers/ENGINEER/limit","key":"ENGINEER[]","presets":[],"changes":[[["points"],"{\"kind\":\"list\",\"isOptional\":false,\"names\":[],\"parts\":[{\"kind\":\"record\",\"isOptional\":false,\"names\":[\"hertz\",\"strength\",\"lines\"],\"parts\":[{\"kind\":\"number\",\"isOptional\":false,\"names\":[],\"parts\":[],\"rowKey\":null,\"hasPassword\":false},{\"kind\":\"number\",\"isOptional\":false,\"names\":[],\"parts\":[],\"rowKey\":null,\"hasPassword\":false},{\"kind\":\"parsed\",\"isOptional\":false,\"names\":[],\"parts\":[],\"rowKey\":null,\"hasPassword\":false}],\"rowKey\":null,\"hasPassword\":false}],\"rowKey\":null,\"hasPassword\":false}",[0,"","",null,false,[[0,"","",null,false,[[0,"10.0","10.0",null,false,[]],[0,"2.00","2.00",null,false,[]],[0,"linear","linear",null,false,[]]]],[0,"","",null,false,[[0,"2000.0","2000.0",null,false,[]],[0,"2.00","2.00",null,false,[]],[0,"linear","linear",null,false,[]]]]]],[0,"","",null,false,[[0,"","",null,false,[[0,"10.0","10.0",null,false,[]],[0,"5.00","5.00",null,false,[]],[0,"linear","linear",null,false,[]]]],[0,"","",null,false,[[0,"2000.0","2000.0",null,false,[]],[0,"5.00","5.00",null,false,[]],[0,"linear","linear",null,false,[]]]]]]],[["copy_from"],"{\"kind\":\"text\",\"isOptional\":true,\"names\":[],\"parts\":[],\"rowKey\":null,\"hasPassword\":false}",[5,"","",null,false,[]],[1,"SOURCE","SOURCE",null,false,[]]]],"fields":{"copy_from":[{"label":"Copy from","text":"Bo (bo@example.com)"}],"points":[{"label":"The most that they may use","text":"The most that they may use\nLines\nLinear\nLog-log\nHz\ng\nHz\ng\nAdd a point\nOr paste two columns from a spreadsheet, to replace them all."}],"points.0.hertz":[{"label":"Frequency 1","text":"10.0"}],"points.0.strength":[{"label":"Strength 1","text":"5.00"}],"points.1.hertz":[{"label":"Frequency 2","text":"2000.0"}],"points.1.strength":[{"label":"Strength 2","text":"5.00"}]},"changedAt":1803891600419}
first_limit {"id":"old","place":"/engineers/ENGINEER/limit#limit","path":"/engineers/ENGINEER/limit","key":"ENGINEER[[[],\"{\\\"kind\\\":\\\"record\\\",\\\"isOptional\\\":true,\\\"names\\\":[\\\"points\\\",\\\"copy_from\\\"],\\\"parts\\\":[{\\\"kind\\\":\\\"list\\\",\\\"isOptional\\\":false,\\\"names\\\":[],\\\"parts\\\":[{\\\"kind\\\":\\\"record\\\",\\\"isOptional\\\":false,\\\"names\\\":[\\\"hertz\\\",\\\"strength\\\",\\\"lines\\\"],\\\"parts\\\":[{\\\"kind\\\":\\\"number\\\",\\\"isOptional\\\":false,\\\"names\\\":[],\\\"parts\\\":[],\\\"rowKey\\\":null,\\\"hasPassword\\\":false},{\\\"kind\\\":\\\"number\\\",\\\"isOptional\\\":false,\\\"names\\\":[],\\\"parts\\\":[],\\\"rowKey\\\":null,\\\"hasPassword\\\":false},{\\\"kind\\\":\\\"parsed\\\",\\\"isOptional\\\":false,\\\"names\\\":[],\\\"parts\\\":[],\\\"rowKey\\\":null,\\\"hasPassword\\\":false}],\\\"rowKey\\\":null,\\\"hasPassword\\\":false}],\\\"rowKey\\\":null,\\\"hasPassword\\\":false},{\\\"kind\\\":\\\"text\\\",\\\"isOptional\\\":true,\\\"names\\\":[],\\\"parts\\\":[],\\\"rowKey\\\":null,\\\"hasPassword\\\":false}],\\\"rowKey\\\":null,\\\"hasPassword\\\":false}\",[5,\"\",\"\",null,false,[[0,\"\",\"\",null,false,[]],[5,\"\",\"\",null,false,[]]],[[0,\"\",\"\",null,false,[]],[5,\"\",\"\",null,false,[]]]],[5,\"\",\"\",null,false,[[0,\"\",\"\",null,false,[[0,\"\",\"\",null,false,[[0,\"\",\"\",null,false,[]],[0,\"\",\"\",null,false,[]],[0,\"linear\",\"linear\",null,false,[]]]],[0,\"\",\"\",null,false,[[0,\"\",\"\",null,false,[]],[0,\"\",\"\",null,false,[]],[0,\"linear\",\"linear\",null,false,[]]]]]],[5,\"\",\"\",null,false,[]]],[[0,\"\",\"\",null,false,[]],[5,\"\",\"\",null,false,[]]]]]]","presets":[[[],"{\"kind\":\"record\",\"isOptional\":true,\"names\":[\"points\",\"copy_from\"],\"parts\":[{\"kind\":\"list\",\"isOptional\":false,\"names\":[],\"parts\":[{\"kind\":\"record\",\"isOptional\":false,\"names\":[\"hertz\",\"strength\",\"lines\"],\"parts\":[{\"kind\":\"number\",\"isOptional\":false,\"names\":[],\"parts\":[],\"rowKey\":null,\"hasPassword\":false},{\"kind\":\"number\",\"isOptional\":false,\"names\":[],\"parts\":[],\"rowKey\":null,\"hasPassword\":false},{\"kind\":\"parsed\",\"isOptional\":false,\"names\":[],\"parts\":[],\"rowKey\":null,\"hasPassword\":false}],\"rowKey\":null,\"hasPassword\":false}],\"rowKey\":null,\"hasPassword\":false},{\"kind\":\"text\",\"isOptional\":true,\"names\":[],\"parts\":[],\"rowKey\":null,\"hasPassword\":false}],\"rowKey\":null,\"hasPassword\":false}",[5,"","",null,false,[[0,"","",null,false,[]],[5,"","",null,false,[]]],[[0,"","",null,false,[]],[5,"","",null,false,[]]]],[5,"","",null,false,[[0,"","",null,false,[[0,"","",null,false,[[0,"","",null,false,[]],[0,"","",null,false,[]],[0,"linear","linear",null,false,[]]]],[0,"","",null,false,[[0,"","",null,false,[]],[0,"","",null,false,[]],[0,"linear","linear",null,false,[]]]]]],[5,"","",null,false,[]]],[[0,"","",null,false,[]],[5,"","",null,false,[]]]]]],"changes":[[["points"],"{\"kind\":\"list\",\"isOptional\":false,\"names\":[],\"parts\":[{\"kind\":\"record\",\"isOptional\":false,\"names\":[\"hertz\",\"strength\",\"lines\"],\"parts\":[{\"kind\":\"number\",\"isOptional\":false,\"names\":[],\"parts\":[],\"rowKey\":null,\"hasPassword\":false},{\"kind\":\"number\",\"isOptional\":false,\"names\":[],\"parts\":[],\"rowKey\":null,\"hasPassword\":false},{\"kind\":\"parsed\",\"isOptional\":false,\"names\":[],\"parts\":[],\"rowKey\":null,\"hasPassword\":false}],\"rowKey\":null,\"hasPassword\":false}],\"rowKey\":null,\"hasPassword\":false}",[0,"","",null,false,[[0,"","",null,false,[[0,"","",null,false,[]],[0,"","",null,false,[]],[0,"linear","linear",null,false,[]]]],[0,"","",null,false,[[0,"","",null,false,[]],[0,"","",null,false,[]],[0,"linear","linear",null,false,[]]]]]],[0,"","",null,false,[[0,"","",null,false,[[0,"10.0","10.0",null,false,[]],[0,"5.00","5.00",null,false,[]],[0,"linear","linear",null,false,[]]]],[0,"","",null,false,[[0,"2000.0","2000.0",null,false,[]],[0,"5.00","5.00",null,false,[]],[0,"linear","linear",null,false,[]]]]]]],[["copy_from"],"{\"kind\":\"text\",\"isOptional\":true,\"names\":[],\"parts\":[],\"rowKey\":null,\"hasPassword\":false}",[5,"","",null,false,[]],[1,"SOURCE","SOURCE",null,false,[]]]],"fields":{"copy_from":[{"label":"Copy from","text":"Bo (bo@example.com)"}],"points":[{"label":"The most that they may use","text":"The most that they may use\nLines\nLinear\nLog-log\nHz\ng\nHz\ng\nAdd a point\nOr paste two columns from a spreadsheet, to replace them all."}],"points.0.hertz":[{"label":"Frequency 1","text":"10.0"}],"points.0.strength":[{"label":"Strength 1","text":"5.00"}],"points.1.hertz":[{"label":"Frequency 2","text":"2000.0"}],"points.1.strength":[{"label":"Strength 2","text":"5.00"}]},"changedAt":1803891600406}
