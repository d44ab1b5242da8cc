limit {"id":"old","place":"/engineers/ENGINEER/limit#limit","path":"/engineers/ENGINEER/limit","key":"ENGINEER[]","presets":[],"changes":[[["points"],"{\"kind\":\"list\",\"isOptional\":false,\"names\":[],\"parts\":[{\"kind\":\"record\",\"isOptional\":false,\"names\":[\"hertz\",\"strength\",\"lines\"],\"parts\":[{\"kind\":\"number\",\"isOptional\":false,\"names\":[],\"parts\":[],\"rowKey\":null,\"hasPassword\":false},{\"kind\":\"number\",\"isOptional\":false,\"names\":[],\"parts\":[],\"rowKey\":null,\"hasPassword\":false},{\"kind\":\"parsed\",\"isOptional\":false,\"names\":[],\"parts\":[],\"rowKey\":null,\"hasPassword\":false}],\"rowKey\":null,\"hasPassword\":false}],\"rowKey\":null,\"hasPassword\":false}",[0,"","",null,false,[[0,"","",null,false,[[0,"10.0","10.0",null,false,[]],[0,"4.00","4.00",null,false,[]],[0,"linear","linear",null,false,[]]]],[0,"","",null,false,[[0,"200.0","200.0",null,false,[]],[0,"4.00","4.00",null,false,[]],[0,"linear","linear",null,false,[]]]]]],[0,"","",null,false,[[0,"","",null,false,[[0,"10","10.0",null,false,[]],[0,"2","2.00",null,false,[]],[0,"log_log","log_log",null,false,[]]]],[0,"","",null,false,[[0,"90","90.0",null,false,[]],[0,"3","3.00",null,false,[]],[0,"log_log","log_log",null,false,[]]]]]]]],"fields":{"points":[{"label":"The most that they may use","text":"The most that they may use\nLines\nLinear\nLog-log\nHz\ng\nHz\ng\nAdd a point\nOr paste two columns from a spreadsheet, to replace them all."}],"points.0.hertz":[{"label":"Frequency 1","text":"10"}],"points.0.strength":[{"label":"Strength 1","text":"2"}],"points.1.hertz":[{"label":"Frequency 2","text":"90"}],"points.1.strength":[{"label":"Strength 2","text":"3"}]},"changedAt":1803891601715}
first_limit {"id":"old","place":"/engineers/ENGINEER/limit#limit","path":"/engineers/ENGINEER/limit","key":"ENGINEER[[[],\"{\\\"kind\\\":\\\"record\\\",\\\"isOptional\\\":true,\\\"names\\\":[\\\"points\\\"],\\\"parts\\\":[{\\\"kind\\\":\\\"list\\\",\\\"isOptional\\\":false,\\\"names\\\":[],\\\"parts\\\":[{\\\"kind\\\":\\\"record\\\",\\\"isOptional\\\":false,\\\"names\\\":[\\\"hertz\\\",\\\"strength\\\",\\\"lines\\\"],\\\"parts\\\":[{\\\"kind\\\":\\\"number\\\",\\\"isOptional\\\":false,\\\"names\\\":[],\\\"parts\\\":[],\\\"rowKey\\\":null,\\\"hasPassword\\\":false},{\\\"kind\\\":\\\"number\\\",\\\"isOptional\\\":false,\\\"names\\\":[],\\\"parts\\\":[],\\\"rowKey\\\":null,\\\"hasPassword\\\":false},{\\\"kind\\\":\\\"parsed\\\",\\\"isOptional\\\":false,\\\"names\\\":[],\\\"parts\\\":[],\\\"rowKey\\\":null,\\\"hasPassword\\\":false}],\\\"rowKey\\\":null,\\\"hasPassword\\\":false}],\\\"rowKey\\\":null,\\\"hasPassword\\\":false}],\\\"rowKey\\\":null,\\\"hasPassword\\\":false}\",[5,\"\",\"\",null,false,[[0,\"\",\"\",null,false,[]]],[[0,\"\",\"\",null,false,[]]]],[5,\"\",\"\",null,false,[[0,\"\",\"\",null,false,[[0,\"\",\"\",null,false,[[0,\"\",\"\",null,false,[]],[0,\"\",\"\",null,false,[]],[0,\"linear\",\"linear\",null,false,[]]]],[0,\"\",\"\",null,false,[[0,\"\",\"\",null,false,[]],[0,\"\",\"\",null,false,[]],[0,\"linear\",\"linear\",null,false,[]]]]]]],[[0,\"\",\"\",null,false,[]]]]]]","presets":[[[],"{\"kind\":\"record\",\"isOptional\":true,\"names\":[\"points\"],\"parts\":[{\"kind\":\"list\",\"isOptional\":false,\"names\":[],\"parts\":[{\"kind\":\"record\",\"isOptional\":false,\"names\":[\"hertz\",\"strength\",\"lines\"],\"parts\":[{\"kind\":\"number\",\"isOptional\":false,\"names\":[],\"parts\":[],\"rowKey\":null,\"hasPassword\":false},{\"kind\":\"number\",\"isOptional\":false,\"names\":[],\"parts\":[],\"rowKey\":null,\"hasPassword\":false},{\"kind\":\"parsed\",\"isOptional\":false,\"names\":[],\"parts\":[],\"rowKey\":null,\"hasPassword\":false}],\"rowKey\":null,\"hasPassword\":false}],\"rowKey\":null,\"hasPassword\":false}],\"rowKey\":null,\"hasPassword\":false}",[5,"","",null,false,[[0,"","",null,false,[]]],[[0,"","",null,false,[]]]],[5,"","",null,false,[[0,"","",null,false,[[0,"","",null,false,[[0,"","",null,false,[]],[0,"","",null,false,[]],[0,"linear","linear",null,false,[]]]],[0,"","",null,false,[[0,"","",null,false,[]],[0,"","",null,false,[]],[0,"linear","linear",null,false,[]]]]]]],[[0,"","",null,false,[]]]]]],"changes":[[["points"],"{\"kind\":\"list\",\"isOptional\":false,\"names\":[],\"parts\":[{\"kind\":\"record\",\"isOptional\":false,\"names\":[\"hertz\",\"strength\",\"lines\"],\"parts\":[{\"kind\":\"number\",\"isOptional\":false,\"names\":[],\"parts\":[],\"rowKey\":null,\"hasPassword\":false},{\"kind\":\"number\",\"isOptional\":false,\"names\":[],\"parts\":[],\"rowKey\":null,\"hasPassword\":false},{\"kind\":\"parsed\",\"isOptional\":false,\"names\":[],\"parts\":[],\"rowKey\":null,\"hasPassword\":false}],\"rowKey\":null,\"hasPassword\":false}],\"rowKey\":null,\"hasPassword\":false}",[0,"","",null,false,[[0,"","",null,false,[[0,"","",null,false,[]],[0,"","",null,false,[]],[0,"linear","linear",null,false,[]]]],[0,"","",null,false,[[0,"","",null,false,[]],[0,"","",null,false,[]],[0,"linear","linear",null,false,[]]]]]],[0,"","",null,false,[[0,"","",null,false,[[0,"10","10.0",null,false,[]],[0,"2","2.00",null,false,[]],[0,"log_log","log_log",null,false,[]]]],[0,"","",null,false,[[0,"90","90.0",null,false,[]],[0,"3","3.00",null,false,[]],[0,"log_log","log_log",null,false,[]]]]]]]],"fields":{"points":[{"label":"The most that they may use","text":"The most that they may use\nLines\nLinear\nLog-log\nHz\ng\nHz\ng\nAdd a point\nOr paste two columns from a spreadsheet, to replace them all."}],"points.0.hertz":[{"label":"Frequency 1","text":"10"}],"points.0.strength":[{"label":"Strength 1","text":"2"}],"points.1.hertz":[{"label":"Frequency 2","text":"90"}],"points.1.strength":[{"label":"Strength 2","text":"3"}]},"changedAt":1803891606923}
