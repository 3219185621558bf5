<meta http-equiv="Content-Type" content="text/html;charset=utf-8">
<meta name="viewport" content="width=device-width">
<style>body{font:1em/1.5 sans-serif;max-width:40em;margin:auto;padding:0 .6em;word-wrap:break-word}h1{font-size:1.4em}h2{font-size:1.2em}.key{display:inline-block;padding:.4em .6em}</style>
