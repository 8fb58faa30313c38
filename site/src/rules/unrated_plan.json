{"floor":{"pieces":[{"id":1,"inlet":{"x":0,"y":0,"heading":"east"},"shape":{"machine":{"name":"Unscrambler","length":2000,"stops":[{"cause":"Fallen bottle","seconds":20,"times_a_shift":12}],"top_speed":120}},"lane_width":100,"is_on_site":false},{"id":2,"inlet":{"x":2000,"y":0,"heading":"east"},"shape":{"belt":{"length":1500}},"lane_width":100,"is_on_site":false},{"id":3,"inlet":{"x":3500,"y":0,"heading":"east"},"shape":{"holding":{"length":1500,"width":600,"reserve":50}},"lane_width":100,"is_on_site":false},{"id":4,"inlet":{"x":5000,"y":0,"heading":"east"},"shape":{"belt":{"length":1500}},"lane_width":100,"is_on_site":false},{"id":5,"inlet":{"x":6500,"y":0,"heading":"east"},"shape":{"machine":{"name":"Filler","length":2400,"stops":[{"cause":"Cap jam","seconds":30,"times_a_shift":4}],"top_speed":100}},"lane_width":100,"is_on_site":false},{"id":6,"inlet":{"x":8900,"y":0,"heading":"east"},"shape":{"belt":{"length":3000}},"lane_width":100,"is_on_site":false},{"id":7,"inlet":{"x":11900,"y":0,"heading":"east"},"shape":{"bend":{"side":"right","radius":800}},"lane_width":100,"is_on_site":false},{"id":8,"inlet":{"x":12700,"y":800,"heading":"south"},"shape":{"belt":{"length":1200}},"lane_width":100,"is_on_site":false},{"id":9,"inlet":{"x":12700,"y":2000,"heading":"south"},"shape":{"bend":{"side":"right","radius":800}},"lane_width":100,"is_on_site":false},{"id":10,"inlet":{"x":11900,"y":2800,"heading":"west"},"shape":{"belt":{"length":3000}},"lane_width":100,"is_on_site":false},{"id":11,"inlet":{"x":8900,"y":2800,"heading":"west"},"shape":{"belt":{"length":1500}},"lane_width":100,"is_on_site":false},{"id":12,"inlet":{"x":7400,"y":2800,"heading":"west"},"shape":{"machine":{"name":"Labeler","length":2200,"stops":[{"cause":"New label roll","seconds":90,"times_a_shift":10},{"cause":"Torn label web","seconds":150,"times_a_shift":1}],"top_speed":125}},"lane_width":100,"is_on_site":false},{"id":13,"inlet":{"x":5200,"y":2800,"heading":"west"},"shape":{"belt":{"length":3000}},"lane_width":100,"is_on_site":false},{"id":14,"inlet":{"x":2200,"y":2800,"heading":"west"},"shape":{"bend":{"side":"left","radius":800}},"lane_width":100,"is_on_site":false},{"id":15,"inlet":{"x":1400,"y":3600,"heading":"south"},"shape":{"belt":{"length":1200}},"lane_width":100,"is_on_site":false},{"id":16,"inlet":{"x":1400,"y":4800,"heading":"south"},"shape":{"bend":{"side":"left","radius":800}},"lane_width":80,"is_on_site":false},{"id":17,"inlet":{"x":2200,"y":5600,"heading":"east"},"shape":{"belt":{"length":3000}},"lane_width":100,"is_on_site":false},{"id":18,"inlet":{"x":5200,"y":5600,"heading":"east"},"shape":{"belt":{"length":3000}},"lane_width":100,"is_on_site":false},{"id":19,"inlet":{"x":8200,"y":5600,"heading":"east"},"shape":{"belt":{"length":1500}},"lane_width":100,"is_on_site":false},{"id":20,"inlet":{"x":9700,"y":5600,"heading":"east"},"shape":{"machine":{"name":"Case packer","length":2400,"stops":[{"cause":"Load cartons","seconds":60,"times_a_shift":8}],"top_speed":110}},"lane_width":100,"is_on_site":false}]},"bottles":[{"name":"200 ml","width":38,"length":58,"per_minute":120,"belt_speed":14},{"name":"400 ml","width":48,"length":74,"per_minute":100,"belt_speed":16},{"name":"1 L salon","width":88,"length":88,"per_minute":50,"belt_speed":12}],"shift_minutes":240}
