kind,name,introduced,removed
syntax,print_statement,,3.0
syntax,print_function,3.0,
syntax,exec_name,3.0,
syntax,unicode_name,3.0,
syntax,function_annotation,3.0,
syntax,keyword_only_parameter,3.0,
syntax,nonlocal_statement,3.0,
syntax,raise_from,3.0,
syntax,starred_target,3.0,
syntax,class_keyword,3.0,
syntax,ellipsis,3.0,
syntax,undeclared_utf8,3.0,
syntax,yield_from,3.3,
syntax,generator_return,3.3,
syntax,raw_bytes,3.3,
syntax,async_function,3.5,
syntax,matrix_multiply,3.5,
syntax,extended_unpacking,3.5,
syntax,f_string,3.6,
syntax,variable_annotation,3.6,
syntax,numeric_underscore,3.6,
syntax,async_generator,3.6,
syntax,async_comprehension,3.6,
syntax,comma_after_star,3.6,
syntax,future_annotations,3.7,
syntax,loose_async_generator,3.7,
syntax,bare_annotated_value,3.8,
syntax,walrus,3.8,
syntax,positional_only_parameter,3.8,
syntax,f_string_equals,3.8,
syntax,starred_return,3.8,
syntax,continue_in_finally,3.8,
syntax,relaxed_decorator,3.9,
syntax,starred_iterable,3.9,
syntax,starred_operand,3.9,
syntax,parenthesized_with,3.10,
syntax,bare_walrus_item,3.10,
syntax,match_statement,3.10,
syntax,except_star,3.11,
syntax,starred_subscript,3.11,
syntax,nested_async_comprehension,3.11,
syntax,type_statement,3.12,
syntax,type_parameters,3.12,
module,builtins,3.0,
module,configparser,3.0,
module,html,3.0,
module,http,3.0,
module,queue,3.0,
module,tkinter,3.0,
module,urllib.error,3.0,
module,urllib.parse,3.0,
module,urllib.request,3.0,
module,winreg,3.0,
module,concurrent,3.2,
module,collections.abc,3.3,
module,ipaddress,3.3,
module,lzma,3.3,
module,venv,3.3,
module,asyncio,3.4,
module,enum,3.4,
module,importlib.util,3.4,
module,pathlib,3.4,
module,statistics,3.4,
module,typing,3.5,
module,secrets,3.6,
module,contextvars,3.7,
module,dataclasses,3.7,
module,importlib.resources,3.7,
module,importlib.metadata,3.8,
module,graphlib,3.9,
module,zoneinfo,3.9,
module,tomllib,3.11,
module,ConfigParser,,3.0
module,Queue,,3.0
module,StringIO,,3.0
module,Tkinter,,3.0
module,_winreg,,3.0
module,commands,,3.0
module,httplib,,3.0
module,urllib2,,3.0
module,urlparse,,3.0
module,asynchat,,3.12
module,asyncore,,3.12
module,distutils,,3.12
module,imp,,3.12
module,smtpd,,3.12
module,cgi,,3.13
module,crypt,,3.13
module,imghdr,,3.13
module,pipes,,3.13
module,spwd,,3.13
module,telnetlib,,3.13
name,os.fsencode,3.2,
name,functools.lru_cache,3.2,
name,tempfile.TemporaryDirectory,3.2,
name,FileNotFoundError,3.3,
name,PermissionError,3.3,
name,os.replace,3.3,
name,shlex.quote,3.3,
name,shutil.disk_usage,3.3,
name,shutil.which,3.3,
name,subprocess.DEVNULL,3.3,
name,time.monotonic,3.3,
name,time.perf_counter,3.3,
name,contextlib.suppress,3.4,
name,os.scandir,3.5,
name,pathlib.Path.home,3.5,
name,pathlib.Path.read_text,3.5,
name,pathlib.Path.write_text,3.5,
name,subprocess.run,3.5,
name,ModuleNotFoundError,3.6,
name,os.fspath,3.6,
name,random.choices,3.6,
name,asyncio.run,3.7,
name,breakpoint,3.7,
name,contextlib.nullcontext,3.7,
name,datetime.datetime.fromisoformat,3.7,
name,time.time_ns,3.7,
name,functools.cached_property,3.8,
name,math.isqrt,3.8,
name,math.prod,3.8,
name,shlex.join,3.8,
name,typing.Literal,3.8,
name,typing.Protocol,3.8,
name,typing.TypedDict,3.8,
name,argparse.BooleanOptionalAction,3.9,
name,functools.cache,3.9,
name,math.lcm,3.9,
name,itertools.pairwise,3.10,
name,platform.freedesktop_os_release,3.10,
name,ExceptionGroup,3.11,
name,contextlib.chdir,3.11,
name,datetime.UTC,3.11,
name,enum.StrEnum,3.11,
name,hashlib.file_digest,3.11,
name,typing.Self,3.11,
name,itertools.batched,3.12,
name,pathlib.Path.walk,3.12,
name,basestring,,3.0
name,raw_input,,3.0
name,unicode,,3.0
name,urllib.urlopen,,3.0
name,xrange,,3.0
name,platform.dist,,3.8
name,platform.linux_distribution,,3.8
name,time.clock,,3.8
name,base64.encodestring,,3.9
name,plistlib.readPlist,,3.9
name,collections.Callable,,3.10
name,collections.Iterable,,3.10
name,collections.Mapping,,3.10
name,collections.MutableMapping,,3.10
name,inspect.getargspec,,3.11
name,configparser.SafeConfigParser,,3.12
name,ssl.wrap_socket,,3.12
method,dict.has_key,,3.0
method,dict.iteritems,,3.0
method,str.isascii,3.7,
method,str.removeprefix,3.9,
method,str.removesuffix,3.9,
method,pathlib.Path.is_relative_to,3.9,
method,int.bit_count,3.10,
method,threading.Thread.isAlive,,3.9
argument,open(encoding),3.0,
argument,os.makedirs(exist_ok),3.2,
argument,print(flush),3.3,
argument,subprocess.check_output(timeout),3.3,
argument,subprocess.run(encoding),3.6,
argument,subprocess.check_output(text),3.7,
argument,subprocess.run(capture_output),3.7,
argument,subprocess.run(text),3.7,
argument,pathlib.Path.unlink(missing_ok),3.8,
argument,shutil.copytree(dirs_exist_ok),3.8,
argument,logging.basicConfig(encoding),3.9,
argument,dataclasses.dataclass(slots),3.10,
argument,zip(strict),3.10,
argument,shutil.rmtree(onexc),3.12,
subscript,dict,3.9,
subscript,list,3.9,
subscript,set,3.9,
subscript,tuple,3.9,
subscript,type,3.9,
union,dicts,3.9,
union,types,3.10,
